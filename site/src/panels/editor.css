.editor { display: flex; align-items: center; gap: 6px; min-height: 44px; margin: 0 }
.blank { justify-content: center; padding: 0 8px; border: 2px dashed var(--edge); border-radius: 12px; color: var(--faint-ink); font-size: 0.95rem; text-align: center }

.kinds { flex: 2; display: flex; gap: 4px }
.kinds button { flex: 1; min-height: 44px; padding: 0 6px }
.editor .kinds [aria-pressed=true] { background: var(--sheet); box-shadow: inset 0 0 0 2px var(--ink) }

.site { flex: 2; gap: 4px; width: auto; min-width: 9.5rem; min-height: 44px; padding-left: 4px }
svg { flex: none; width: 36px; height: 32px }

/* A figure's name is inside its box, so that three controls fit across a phone. */
label { position: relative; flex: 1; min-width: 0; margin: 0 }
label span { position: absolute; top: 3px; left: 11px; color: var(--faint-ink); font-size: 0.75rem; line-height: 1.2; pointer-events: none }
select { width: 100%; height: 44px; padding-block: 15px 0; padding-left: 10px; background-color: var(--sheet); font-size: 1rem; font-weight: 700 }
