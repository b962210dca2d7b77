.controls { grid-area: controls; display: grid; gap: 10px }

.talk { display: grid; grid-template-columns: 104px 1fr; align-items: end; gap: 8px }
.portrait { width: 100%; overflow: visible }

.speech {
  --rim: var(--edge);
  --fill: var(--sheet);
  position: relative;
  display: grid;
  align-items: center;
  min-height: 7.6em;
  padding: 8px 12px;
  border: 2px solid var(--rim);
  border-radius: 16px;
  background: var(--fill);
  font-size: 0.95rem;
  line-height: 1.35;
}

.speech::before {
  content: "";
  position: absolute;
  bottom: 52px;
  left: -8px;
  width: 13px;
  height: 13px;
  border: solid var(--rim);
  border-width: 0 0 2px 2px;
  background: var(--fill);
  rotate: 45deg;
}

.speech.worried { --rim: #dd9a88; --fill: #fff1ea }

.go { min-height: 48px; font-size: 1.15rem; font-weight: 700 }
.buttons { display: flex; gap: 8px }
.buttons button { flex: 1; min-height: 44px }
.more { display: none; width: 40px; height: 44px }

/* Under the map, the controls shrink to a bar. */
@media (max-width: 940px), (min-width: 560px) and (max-width: 1000px) and (max-height: 500px) {
  .controls { grid-template-columns: 2fr 3fr; gap: 6px; padding: 6px 0; background: var(--paper) }
  .talk { grid-column: 1 / -1; grid-template-columns: 58px 1fr }
  .speech { min-height: 4.8em; padding: 3px 10px; line-height: 1.3 }
  .speech::before { bottom: 26px }
  .go { min-height: 44px; padding: 0 8px; font-size: 1rem }
  .buttons { gap: 6px }
  .buttons button { flex-direction: column; gap: 0; padding: 0 4px; font-size: 0.75rem }
}

/* An upright phone leaves room under the map for three lines of speech and a row of buttons. */
@media (max-width: 600px) and (orientation: portrait) {
  .controls { grid-template-columns: 2fr 3fr auto; padding: 0 }
  .more { display: flex }
  .speech { font-size: 0.85rem }
}

/* Sideways, they're a column beside the map, and his words take what the buttons leave. */
@media (min-width: 560px) and (max-width: 1000px) and (max-height: 500px) {
  .controls { position: relative; grid-template: 1fr auto auto / minmax(0, 1fr); padding: 0 }
  .talk { grid-template: clamp(56px, 28vw - 128px, 110px) 1fr / minmax(0, 1fr); align-items: stretch }
  .portrait { height: 100% }
  .speech { padding: 3px 8px; font-size: clamp(0.85rem, 1.9vw, 0.95rem) }
  .speech::before { inset: -8px auto auto 58%; rotate: 135deg }
  .buttons { gap: 4px }
  .more { display: flex; position: absolute; top: 0; right: 0 }
}
