.summary { display: flex; flex-wrap: wrap; align-items: center; gap: 12px 32px; padding: 10px 10px 10px 20px }
.figures { flex: 1 1 30rem; display: grid; gap: 10px }

dl { display: grid; grid-template-columns: 1fr 1fr 1.2fr; gap: 12px; margin: 0 }
dl > div { display: grid; align-content: start; gap: 0 }
dd { margin: 0; font-size: 0.82rem }

.amount { font: 600 1.9rem / 1.2 var(--font-heading); font-variant-numeric: lining-nums tabular-nums }
.waiting { color: var(--hold-text) }

.split-bar { display: flex; height: 8px; overflow: hidden; border-radius: 4px; background: var(--secondary) }
.split-bar span { transition: flex-grow 0.3s }
.work { background: var(--work) }
.hold { background: var(--hold) }

@media (max-width: 700px) {
  .summary { padding: 14px }
  dl { gap: 6px }
  dt.eyebrow { letter-spacing: 0.02em; white-space: nowrap }
  .amount { font-size: 1.3rem }
}
