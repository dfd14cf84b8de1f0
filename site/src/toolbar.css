.toolbar { display: flex; flex-wrap: wrap; align-items: center; gap: 8px 14px; padding: 12px 20px 0 }
p { flex: 1 1 16rem; margin: 0; font-size: 0.85rem }

.swatch { width: 16px; height: 16px; border-radius: 4px; background: var(--work) }
.swatch[data-paint=unavailable] { background: var(--hatching); box-shadow: inset 0 0 0 1px var(--unavailable) }

@media (max-width: 700px) {
  .toolbar { padding-inline: 12px }
}
