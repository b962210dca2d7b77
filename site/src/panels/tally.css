.tally { padding: 8px 12px; border: 1px solid var(--edge); border-radius: 16px; background: var(--sheet) }
h3 { font-size: 1rem }
p { display: flex; margin: 0 }
b, .operator { font-size: 1.4rem; line-height: 1.2 }
small { color: var(--faint-ink); font-size: 0.8rem; line-height: 1.2 }

.term { flex: 1; display: grid; justify-items: center; align-content: start }
.blocks { display: grid; grid: repeat(3, 8px) / repeat(5, 8px); grid-auto-rows: 8px; gap: 2px; margin-top: 4px }
i { border: 1px solid var(--faint-ink); border-radius: 2px; background: var(--salt) }
.sold b { color: var(--green) }
.sold i { border-color: var(--green); background: #bfe5b0 }
.dissolved b { color: var(--blue) }
.dissolved i { border-color: var(--blue); border-radius: 50%; background: #a9daee }
