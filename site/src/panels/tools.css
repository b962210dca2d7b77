.tools { grid-area: controls; display: grid; grid-template-columns: minmax(0, 1fr); gap: 10px }
.buttons { display: flex; gap: 8px }
.buttons button { flex: 1 }
button { min-height: 44px }

/* Under the map, or beside it on a phone, the name shares a row with the buttons. */
@media (max-width: 940px), (min-width: 560px) and (max-width: 1000px) and (max-height: 500px) {
  .tools { grid-template-columns: minmax(0, 1fr) auto; gap: 6px }
  .buttons { gap: 6px }
  .buttons button { flex-direction: column; gap: 0; min-width: 52px; padding: 0 4px; font-size: 0.75rem }
}

@media (max-width: 600px) and (orientation: portrait) {
  .tools { grid-template-columns: minmax(0, 1fr) auto auto }
}

@media (min-width: 560px) and (max-width: 1000px) and (max-height: 500px) {
  .tools { position: relative; grid-template-rows: 1fr auto auto; min-height: calc(100svh - 14px) }
}
