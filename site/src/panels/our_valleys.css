.shelf { display: grid; gap: 12px; width: 50rem; border-radius: 22px; background: var(--sheet); color: var(--ink) }
.shelf > * { margin: 0 }
header { display: flex; align-items: center; gap: 10px }
h2 { margin: 0; font-size: 1.5rem }
small { margin-right: auto; color: var(--faint-ink); white-space: nowrap }
button { min-width: 44px; min-height: 44px }

ol { display: grid; grid-template-columns: repeat(auto-fill, minmax(min(20rem, 100%), 1fr)); gap: 6px 16px; padding: 0; outline: none }
li { display: flex; align-items: center; margin: 0 }
.kept { flex: 1; gap: 0; min-width: 0; padding: 4px 10px }
.rename { flex: none; flex-direction: column; gap: 1px; margin-left: 2px; padding: 2px 4px; font-size: 0.75rem }
b { flex: 1; padding-right: 6px; overflow: hidden; overflow-wrap: anywhere; text-align: start; white-space: normal }

@media (max-width: 600px) {
  .shelf { padding-inline: 12px }
}
