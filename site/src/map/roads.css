.sunlight, .stones, .verge, .paving { fill: none; stroke-linecap: round; stroke-linejoin: round }
.sunlight { stroke: #ffe680; opacity: 0.55 }
.stones { stroke: #f4efe0; stroke-width: 11; stroke-dasharray: 2 14 }
.verge { stroke: #c4ab72; stroke-width: 18 }
.paving { stroke: #f0deb0; stroke-width: 14 }
