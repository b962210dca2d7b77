.inked { fill: #aaa09a }
.far { fill: #8d837e }
.mane { fill: #564640 }

.torso { transform-origin: 14px -32px }
.donkey-sitting .torso { rotate: -33deg }
.donkey-sitting .hind { translate: 6px 20px; rotate: -86deg }
.donkey-sitting .head { rotate: -14deg }
.donkey-sitting .ear { rotate: -38deg }

@media (prefers-reduced-motion: no-preference) {
  .torso, .hind, .head, .ear { transition: rotate 0.35s, translate 0.35s }
  .donkey-walking .leg { animation: stride 0.24s ease-in-out infinite alternate }
  .donkey-walking .offbeat { animation-direction: alternate-reverse }
  .donkey-walking .head { animation: nod 0.24s ease-in-out infinite alternate }
}

@keyframes stride { from { rotate: -20deg } to { rotate: 20deg } }
@keyframes nod { to { rotate: 6deg } }
