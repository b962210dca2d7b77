.tools { grid-area: controls; display: grid; gap: 10px }
.naming { margin: 0 }
input { min-height: 44px; background: var(--sheet) }
