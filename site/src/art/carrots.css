.carrot { flex: none; width: 1.4em; height: 1.4em; fill: none; stroke: #a8946e }
.won { stroke: var(--ink); stroke-width: 1 }
.won .leaves { fill: #5fa548 }
.won .root { fill: #f28a24 }
