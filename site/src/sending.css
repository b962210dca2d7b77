.sending { display: grid; gap: 10px; width: 34rem; border-radius: 22px; background: var(--sheet); color: var(--ink) }
.sending > * { margin: 0 }
.sending button { min-height: 44px }
textarea { word-break: break-all; resize: none }
