.renaming { width: 30rem; border-radius: 22px; background: var(--sheet); color: var(--ink) }
form { display: grid; grid-template-columns: 1fr 1fr; gap: 10px }
form > * { margin: 0 }
label, p { grid-column: 1 / -1 }
button { min-height: 44px }
p { color: var(--red) }
