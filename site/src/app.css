/* The page narrows in a short window, so that the map and the ribbon under it show together. */
.page {
  max-width: clamp(1260px, (100dvh - 270px) * 1.61 + 400px, 1600px);
  margin: 0 auto;
  padding: 0 20px 20px;
  background: none;
  color: var(--ink);
}

header { display: flex; flex-wrap: wrap; align-items: center; gap: 8px 10px; padding: 10px 0 }
.extras { display: flex; margin-left: auto }
h1 { margin: 0; font-size: 1.8rem }

.valley {
  margin: 0;
  padding: 0;
  display: grid;
  grid-template: "board story" auto "board controls" auto "board goals" 1fr "diary diary" auto / minmax(0, 1fr) 340px;
  gap: 12px 20px;
}

.board { grid-area: board }
.goals { grid-area: goals; display: grid; align-content: space-between; gap: 12px }
.story { grid-area: story }
.story h2 { font-size: 1.45rem; overflow-wrap: anywhere }
.story p { color: var(--faint-ink); font-size: 0.95rem; line-height: 1.35 }

@media (max-width: 940px) {
  .page { padding: 0 10px 16px }
  header { gap: 2px; padding: 6px 0 }
  h1 { font-size: 1.5rem }
  .story h2 { font-size: 1.2rem }
  .valley { grid-template: "story" "board" "controls" "goals" "diary" / minmax(0, 1fr) }
}

/* On a phone, the map and the controls come first, and the header is laid in a row after them. */
@media (max-width: 600px) and (orientation: portrait), (min-width: 560px) and (max-width: 1000px) and (max-height: 500px) {
  .page { display: grid; grid-template: repeat(6, auto) / minmax(0, 1fr); row-gap: 8px; padding: 6px 6px 16px }
  main, .valley { display: grid; grid-area: 1 / 1 / -1; grid-template: subgrid / minmax(0, 1fr); gap: 8px 6px }
  header { position: relative; grid-area: 3 / 1; flex-wrap: wrap-reverse; gap: 8px 2px; padding: 0; scroll-margin-top: 6px }
  h1 { font-size: 1.5rem }
  .story h2 { font-size: 1.2rem }
}

/* The map's size comes from the window alone, so Milo's words can't change it. It takes all that
   the controls leave, and at least two fifths of its full size, where its figures are over 8px. */
@media (max-width: 600px) and (orientation: portrait) {
  .valley { grid-template-areas: "board" "controls" "." "story" "goals" "diary" }
  .board { justify-self: center; width: clamp(248px, (100svh - 134px) * 0.62, 100%) }
  .making .board { width: clamp(248px, (100svh - 184px) * 0.62, 100%) }
}

@media (min-width: 560px) and (max-width: 1000px) and (max-height: 500px) {
  .valley {
    grid-template-areas: "board controls" "board controls" ". ." "story story" "goals goals" "diary diary";
    grid-template-columns: clamp(400px, (100svh - 14px) / 0.62, 100% - 146px) minmax(0, 1fr);
  }

  .making { grid-template-columns: clamp(400px, (100svh - 14px) / 0.62, 100% - 236px) minmax(0, 1fr) }
}
