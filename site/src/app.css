/* The page narrows in a short window, so that the map and the ribbon under it show together. */
.page {
  max-width: clamp(1260px, (100dvh - 270px) * 1.61 + 400px, 1600px);
  margin: 0 auto;
  padding: 0 20px 20px;
  background: none;
  color: var(--ink);
}

header { display: flex; flex-wrap: wrap; align-items: center; gap: 8px 20px; padding: 10px 0 }
.extras { display: flex; margin-left: auto }
h1 { margin: 0; font-size: 1.8rem }

.valley {
  margin: 0;
  padding: 0;
  display: grid;
  grid-template: "board story" auto "board controls" auto "board goals" 1fr "diary diary" auto / minmax(0, 1fr) 340px;
  gap: 12px 20px;
}

.board { grid-area: board }
.goals { grid-area: goals; display: grid; align-content: space-between; gap: 12px }
.story { grid-area: story }
.story h2 { font-size: 1.45rem }
.story p { color: var(--faint-ink); font-size: 0.95rem; line-height: 1.35 }

@media (max-width: 940px) {
  .page { padding: 0 10px 16px }
  header { gap: 2px; padding: 6px 0 }
  h1 { font-size: 1.5rem }
  .story h2 { font-size: 1.2rem }
  .valley { grid-template: "story" "board" "controls" "goals" "diary" / minmax(0, 1fr) }
}
