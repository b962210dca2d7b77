.picking { position: relative; user-select: none; -webkit-user-select: none }

button { position: absolute; aspect-ratio: 1; translate: -50% -50%; border-radius: 50%; cursor: pointer }
button, .target { -webkit-tap-highlight-color: transparent }

@media (hover: hover) {
  button:hover { background: #ffffff30 }
}

.glow { fill: none; stroke: #f28a24; stroke-width: 34; stroke-linecap: round }
ellipse.glow { stroke-width: 20 }

.target { fill: transparent; cursor: pointer }
path.target { fill: none; stroke: transparent; stroke-width: 70 }
