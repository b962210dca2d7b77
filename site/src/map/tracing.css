.tracing { position: relative; user-select: none; -webkit-user-select: none }

button {
  position: absolute;
  aspect-ratio: 1;
  translate: -50% -55%;
  border-radius: 50%;
  cursor: pointer;
  touch-action: none;
  -webkit-tap-highlight-color: transparent;
}

/* Milo waits beside his stable, and a line can be dragged from any part of him. */
.home::after { content: ""; position: absolute; inset: 5% -18% 20% 50% }

@media (hover: hover) {
  button:hover { background: #ffffff30 }
}

.loose-end { stroke: var(--ink); stroke-width: 4; stroke-dasharray: 1 9; stroke-linecap: round }
.line-end { fill: var(--ink) }
.invitation { fill: #fff; stroke: #ffffff80; stroke-width: 13 }
.hinted { fill: #f28a24; stroke: #ffd23e; stroke-width: 16 }
