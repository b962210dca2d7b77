.picker { display: flex; gap: 4px; margin: 0 auto; padding: 0; border: 0; box-shadow: none; overflow: visible }

.picker :global([role=tab]) {
  display: grid;
  place-content: center;
  justify-items: center;
  gap: 1px;
  min-width: 52px;
  height: 46px;
  margin: 0;
  padding: 0;
  border: 2px solid transparent;
  border-radius: 12px;
  box-shadow: none;
  color: var(--ink);
  line-height: 1.1;
}

.picker :global([role=tab]:hover) { background: #f1e3c0 }
.picker :global([role=tab][aria-selected=true]) { border-color: var(--ink); background: var(--sheet) }

.bunch { display: flex; font-size: 9.5px }

.own { display: flex }
.own button { gap: 5px; height: 46px; padding: 0 6px; font-size: 0.8rem; line-height: 1.15 }
.own span { width: 5.4em; text-align: start; white-space: normal }

@media (max-width: 940px), (min-width: 560px) and (max-width: 1000px) and (max-height: 500px) {
  .picker { order: 1; display: grid; grid-template-columns: repeat(10, 1fr); width: 100% }
}

@media (max-width: 600px) {
  .picker { gap: 0 }
  .picker :global([role=tab]) { min-width: 0; height: 42px }
  .bunch { font-size: 1.8vw }
}
