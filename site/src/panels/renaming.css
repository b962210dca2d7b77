.renaming { width: 30rem; padding: 16px; border-radius: 22px; background: var(--sheet); color: var(--ink) }
form { display: grid; grid-template-columns: 1fr 1fr; gap: 10px }
form > * { margin: 0 }
label, p { grid-column: 1 / -1 }
button { justify-self: stretch; min-height: 44px }
p { color: var(--red) }

/* An empty notice stays in the page, so that a screen reader hears when it's filled. */
p:empty { position: absolute }

/* The box hangs from its top, above a phone's keyboard, so a notice doesn't move the buttons. */
.renaming { margin-top: 12svh }

@media (min-width: 560px) and (max-height: 500px) {
  .renaming { width: 40rem; margin-top: 8px }
  form { grid-template-columns: 1fr auto auto }
  label { grid-column: auto }
}
