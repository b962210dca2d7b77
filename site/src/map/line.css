path { fill: none; stroke: var(--ink); stroke-width: 4.5; stroke-linecap: round; stroke-linejoin: round }
.unwalked { stroke: var(--red); stroke-dasharray: 1 10 }
