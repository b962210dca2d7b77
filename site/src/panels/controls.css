.controls { grid-area: controls; display: grid; gap: 10px }

.talk { display: grid; grid-template-columns: 104px 1fr; align-items: end; gap: 8px }
.portrait { width: 100%; overflow: visible }

.speech {
  --rim: var(--edge);
  --fill: var(--sheet);
  position: relative;
  display: grid;
  align-items: center;
  min-height: 8.2em;
  padding: 8px 12px;
  border: 2px solid var(--rim);
  border-radius: 16px;
  background: var(--fill);
  font-size: 0.95rem;
  line-height: 1.35;
}

.speech::before {
  content: "";
  position: absolute;
  bottom: 52px;
  left: -8px;
  width: 13px;
  height: 13px;
  border: solid var(--rim);
  border-width: 0 0 2px 2px;
  background: var(--fill);
  rotate: 45deg;
}

.speech.worried { --rim: #dd9a88; --fill: #fff1ea }

.go { min-height: 48px; font-size: 1.15rem; font-weight: 700 }
.buttons { display: flex; gap: 8px }
.buttons button { flex: 1; min-height: 44px }
