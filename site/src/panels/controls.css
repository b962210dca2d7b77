.controls { grid-area: controls; display: grid; gap: 10px }

.speech {
  --rim: var(--edge);
  --fill: var(--sheet);
  position: relative;
  display: grid;
  align-items: center;
  min-height: 8.2em;
  padding: 8px 12px;
  border: 2px solid var(--rim);
  border-radius: 16px;
  background: var(--fill);
  font-size: 0.95rem;
  line-height: 1.35;
}

.speech.worried { --rim: #dd9a88; --fill: #fff1ea }

.buttons { display: flex; gap: 8px }
.buttons button { flex: 1; min-height: 44px }
