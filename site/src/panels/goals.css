.goal-list { display: grid; gap: 4px; margin: 0; padding: 0; font-size: 0.95rem; text-align: start }
li { display: flex; align-items: center; gap: 8px; margin: 0 }
small { margin-left: auto; color: var(--faint-ink); font-size: 0.85rem; white-space: nowrap }

.celebration { display: grid; gap: 12px; width: 25rem; border-radius: 22px; background: var(--sheet); color: var(--ink); text-align: center }
.celebration > * { margin: 0 }
.celebration > svg { width: 130px; justify-self: center; overflow: visible }
.celebration .goal-list { gap: 8px; padding: 12px; border-radius: 14px; background: var(--paper) }
.celebration :global(.carrot) { font-size: 1.4rem }
h2 { font-size: 1.8rem }
.moral { font: italic 1.15rem / 1.3 var(--font-heading) }
footer { display: flex; gap: 8px }
footer button { flex: 1; min-height: 44px }

/* On a sideways phone, Milo stands beside the rest, so that all of it fits. */
@media (min-width: 560px) and (max-width: 1000px) and (max-height: 500px) {
  .celebration { grid-template-columns: auto 1fr; gap: 6px 20px; width: 34rem; padding-block: 12px }
  .celebration > * { grid-column: 2 }
  .celebration > svg { grid-area: 1 / 1 / span 4; align-self: center }
}

@media (prefers-reduced-motion: no-preference) {
  .celebration > svg { animation: hop 0.28s ease-out 6 alternate }
}

@keyframes hop { to { translate: 0 -12px; rotate: -5deg } }
