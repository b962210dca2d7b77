.picker { display: flex; gap: 4px; margin: 0 auto; padding: 0; border: 0; box-shadow: none; overflow: visible }

.picker :global([role=tab]) {
  display: grid;
  place-content: center;
  justify-items: center;
  gap: 1px;
  flex: 1;
  min-width: 0;
  height: 46px;
  margin: 0;
  padding: 0;
  border: 2px solid transparent;
  border-radius: 12px;
  box-shadow: none;
  color: var(--ink);
  line-height: 1.1;
}

.picker :global([role=tab]:hover) { background: #f1e3c0 }
.picker :global([role=tab][aria-selected=true]) { border-color: var(--ink); background: var(--sheet) }

.bunch { display: flex; font-size: 9.5px }

.own { display: flex }
.own button { gap: 5px; height: 46px; padding: 0 6px; font-size: 0.8rem; line-height: 1.15 }
.own span { width: 5.4em; text-align: start; white-space: normal }

/* The tabs close up, so that the header stays on one line. */
@media (min-width: 941px) {
  .picker { flex: 1 1 380px; gap: 0; max-width: 556px }
  .own button:first-child span { width: 3.4em }
}

@media (max-width: 940px), (min-width: 560px) and (max-width: 1000px) and (max-height: 500px) {
  .picker { order: 2; display: grid; grid-template-columns: repeat(10, 1fr); flex: 0 0 100%; max-width: none }
  .own { margin-left: auto }
}

@media (max-width: 600px) {
  .picker { gap: 0 }
  .picker :global([role=tab]) { height: 42px }
  .bunch { font-size: 1.8vw }
  .own { order: 1; gap: 6px; width: 100% }
  .own button { flex: 1; background: #f1e3c0; font-size: 0.85rem }
  .own span { width: auto; white-space: nowrap }
}
