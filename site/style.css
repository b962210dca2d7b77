@import "stet/look";

@palette { color: #b8432c; gray: warm }

:root {
  color-scheme: light;
  --ink: #46321f;
  --faint-ink: #75604a;
  --paper: #fbf3df;
  --sheet: #fffdf6;
  --edge: #e6d6b0;
  --red: #b8432c;
  --green: #38743c;
  --blue: #1f6796;
  --salt: #fff;
  --sponge: #f6c945;
  --water: #4fa6d8;
  --radius: 12px;
  --font-size: 16px;
  --font-sans: ui-rounded, "Hiragino Maru Gothic ProN", Nunito, "Trebuchet MS", "Liberation Sans", sans-serif;
  --font-heading: "Iowan Old Style", "Palatino Linotype", Palatino, Georgia, serif;
}

html, body { background: var(--paper); color: var(--ink) }
h2, h3 { font-family: var(--font-heading) }
button:not(.primary, .plain, .ghost, .link, .danger, .site, [role=option], [role=tab]) { background: #f1e3c0; color: var(--ink) }
button:not(.primary, .plain, .ghost, .link, .danger, .site, [role=option], [role=tab], :disabled):hover { background: #e9d6a8 }

dialog.confirm { border-radius: 22px; background: var(--sheet); color: var(--ink); overflow-wrap: anywhere }
.confirm-buttons button { min-height: 44px }

/* In the workshop, a field's name is inside its box, so that three controls fit across a phone. */
.boxed { position: relative; min-width: 0; margin: 0 }
.boxed > span { position: absolute; top: 3px; left: 11px; color: var(--faint-ink); font-size: 0.75rem; line-height: 1.2; pointer-events: none }
.boxed > :is(input, select) { width: 100%; height: 44px; padding-block: 15px 0; padding-left: 10px; background-color: var(--sheet); font-size: 1rem; font-weight: 700 }

/* These are defaults for all the drawings, which any class overrides. */
:where(svg text) { fill: var(--ink); font-weight: 700; text-anchor: middle }
:where(.inked) { stroke: var(--ink); stroke-width: 1.5; stroke-linecap: round; stroke-linejoin: round }

/* The game and the workshop each draw a map. */
.map { display: block; width: 100%; border-radius: 18px; box-shadow: 0 0 0 1px #46321f22, 0 4px 0 #a9bd74 }

/* The ribbon is drawn both on the map and under it. */
.band { stroke: #46321f70; stroke-width: 1; stroke-linejoin: round }
.band-salt { fill: var(--salt) }
.band-sponges { fill: var(--sponge) }
.band-water { fill: var(--water) }
