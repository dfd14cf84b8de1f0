.details { display: grid; grid-template-columns: minmax(0, 8fr) minmax(0, 5fr); align-items: start; gap: 16px }
section { padding: 16px 20px }
h2 { margin: 0 0 10px; font: 600 1.3rem var(--font-heading) }
.waiting { color: var(--hold-text); font-weight: 600 }

ul { margin: 0; padding: 0; list-style: none; font-size: 0.9rem }
li { display: flex; justify-content: space-between; gap: 12px; margin: 0; padding: 9px 0; border-top: 1px solid var(--border) }
small { display: block; color: var(--muted-foreground) }

@media (max-width: 1050px) {
  .details { grid-template-columns: minmax(0, 1fr) }
  .details section:first-child { order: 1 }
}

/* The data table paints its cards and cells in the color of the page. */
section :global(:is(tr, th, td)) { background: var(--card) }
