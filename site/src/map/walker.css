circle { fill: #fff1eae0; stroke: var(--red); stroke-width: 3; stroke-dasharray: 7 5 }
rect { fill: var(--red); stroke: #fff; stroke-width: 2 }
text { fill: #fff; font-size: 17px }
