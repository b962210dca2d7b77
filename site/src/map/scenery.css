.river path { fill: none; stroke-linecap: round; stroke-linejoin: round }
.ripples { stroke: #e2f5fb; stroke-width: 2.5; stroke-dasharray: 14 56 }
.ripples.slow { stroke-dasharray: 9 96 }
.blades { fill: none; stroke: #97b566; stroke-width: 2; stroke-linecap: round }
.dots { stroke-width: 5.5; stroke-linecap: round }
