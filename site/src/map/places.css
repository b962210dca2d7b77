.square { fill: #f0deb0; stroke: #c4ab72; stroke-width: 2 }
.name { font-size: 16px; stroke: #e4edc2; stroke-width: 5; stroke-linejoin: round; paint-order: stroke }

.seller { --tag: #fbe6b4; --rim: #8c6428 }
.buyer { --tag: var(--sheet); --rim: #7d4a86 }
.filled { --tag: #dcf3cf; --rim: var(--green) }
.emptied { --tag: #e4e6c0; --rim: #77744e; scale: 0.75; translate: 0 6px }
rect { fill: var(--tag); stroke: var(--rim); stroke-width: 2 }
.pointer { fill: var(--rim) }
.verb { font-size: 14px; text-anchor: start; fill: var(--rim) }
.amount { font-size: 18px; text-anchor: end }

@media (max-width: 600px), (min-width: 560px) and (max-width: 1000px) and (max-height: 500px) {
  .name { font-size: 19px }
  .buyer .amount { font-size: 21px }
  .emptied { scale: 0.9; translate: 0 2px }
}
