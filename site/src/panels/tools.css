.tools { grid-area: controls; display: grid; gap: 10px }
.naming { margin: 0 }
input { min-height: 44px; background: var(--sheet) }
.buttons { display: flex; gap: 8px }
.buttons button { flex: 1; min-height: 44px }
