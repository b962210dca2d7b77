.help { display: grid; gap: 12px; width: 37rem; border-radius: 22px; background: var(--sheet); color: var(--ink); line-height: 1.35 }
.help > * { margin: 0 }
.help > p { color: inherit }
.help > button { min-height: 44px }
h2 { font-size: 1.5rem; outline: none }
.fable { font: italic 1.1rem / 1.35 var(--font-heading) }
li { margin: 0 }

.scales { display: grid; grid-template-columns: repeat(4, 1fr); margin: 0; padding: 10px; border-radius: 14px; background: #f3e8ca }
.scales li { display: grid; grid-template-rows: auto 1fr auto; justify-items: center; font-size: 0.85rem; text-align: center }
.scales svg { width: 44px }

.key { display: grid; gap: 4px; padding: 0; font-size: 0.95rem }
.key li { display: grid; grid-template-columns: 54px 1fr; align-items: center; gap: 10px }
