.diary {
  grid-area: diary;
  min-height: 168px;
  padding: 8px 16px;
  border: 1px solid var(--edge);
  border-radius: 16px;
  background: #f3e8ca;
}

header { display: flex; flex-wrap: wrap; align-items: baseline; gap: 0 14px }
h3 { margin-right: auto; font-size: 1rem }

.key { color: var(--faint-ink); font-size: 0.8rem }
.key::before {
  content: "";
  display: inline-block;
  width: 16px;
  height: 10px;
  margin-right: 5px;
  border: 1px solid #46321f70;
  background: var(--salt);
}
.sponges::before { background: var(--sponge) }
.water::before { background: var(--water) }

.blank { margin-top: 44px; color: var(--faint-ink); text-align: center }

ol { display: grid; grid-template-columns: repeat(auto-fill, minmax(min(96px, 25%), 1fr)); margin: 4px 0 0; padding: 0 }
li { display: grid; align-content: start; margin: 0; padding-bottom: 4px; border-radius: 8px; line-height: 1.15; text-align: end }
b { font-size: 0.82rem }
small { padding-left: 4px; color: var(--faint-ink); font-size: 0.78rem }
.sale { color: var(--green); font-weight: 700 }
.current { background: #ffffffa0 }
.refused { color: var(--red); text-align: center }

svg { width: 100%; overflow: visible }
.road { stroke: var(--ink); stroke-width: 3 }
.stop { fill: var(--sheet); stroke: var(--ink); stroke-width: 2.5 }
.gate { fill: none; stroke: var(--red); stroke-width: 2.5; stroke-linejoin: round }
.load { font-size: 16px }
.refused .load { fill: var(--red) }
