.search {
  flex: 1 1 30rem;
  display: flex;
  flex-wrap: wrap;
  align-items: center;
  gap: 8px;
  min-height: 92px;
  padding: 12px 16px;
  border-radius: 10px;
  background: var(--muted);
  outline: none;
  transition: background 0.3s;
}

.found { background: var(--success-soft) }
.words { flex: 1 1 12rem; display: grid; gap: 2px; margin-right: 8px }
p { margin: 0; color: var(--muted-foreground); font-size: 0.85rem }
strong { font: 600 1.6rem / 1.2 var(--font-heading); font-variant-numeric: lining-nums tabular-nums }
.found strong { color: var(--saving) }
progress { width: 100%; margin-block: 6px }
button { min-height: 42px; padding-inline: 16px }
