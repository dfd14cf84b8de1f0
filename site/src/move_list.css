ul { margin: 0; padding: 0; list-style: none; font-size: 0.9rem }
li { display: grid; grid-template-columns: minmax(0, 1fr) auto 6.4em; gap: 6px; margin: 0; padding: 7px 0; border-top: 1px solid var(--border) }
b { overflow-wrap: anywhere }
span { text-align: right; white-space: nowrap }
