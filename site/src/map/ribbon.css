.weight circle { fill: var(--ink) }
.weight text { fill: #fff; font-size: 16px }
