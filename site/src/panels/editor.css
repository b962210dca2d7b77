.editor { grid-column: 1 / -1; display: flex; align-items: center; gap: 6px; min-height: 44px; margin: 0 }
.blank { justify-content: center; padding: 0 8px; border: 2px dashed var(--edge); border-radius: 12px; color: var(--faint-ink); font-size: 0.95rem; text-align: center }

.kinds { flex: 2; display: flex; gap: 4px }
.kinds button { flex: 1; min-height: 44px; padding: 0 6px }
.editor .kinds [aria-pressed=true] { background: var(--sheet); box-shadow: inset 0 0 0 2px var(--ink) }

.site { flex: 2; gap: 4px; width: auto; min-width: 9.5rem; min-height: 44px; padding-left: 4px; background-color: var(--sheet) }
svg { flex: none; width: 36px; height: 32px }

label { flex: 1 }

@media (min-width: 560px) and (max-width: 1000px) and (max-height: 500px) {
  .editor { flex-wrap: wrap; min-height: 94px }
  .kinds, .site { flex-basis: 100%; align-self: start; min-width: 0 }
}
