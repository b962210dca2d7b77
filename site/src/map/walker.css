circle { fill: #fff1eae0; stroke: var(--red); stroke-width: 3; stroke-dasharray: 7 5 }
rect { fill: var(--red); stroke: #fff; stroke-width: 2 }
text { fill: #fff; font-size: 17px }

.splash { fill: #a9daee; stroke: #fff; stroke-width: 2; stroke-linecap: round; stroke-linejoin: round }
.spray { stroke-width: 6 }

@media (prefers-reduced-motion: no-preference) {
  .spray { animation: spray 0.45s ease-out infinite }
}

@keyframes spray { from { scale: 0.5 } to { scale: 1.4; opacity: 0.3 } }
