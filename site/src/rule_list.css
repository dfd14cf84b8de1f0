ul { columns: 24em; margin: 0; padding: 0; list-style: none; font-size: 0.9rem }
li { margin: 0; padding: 7px 0; border-top: 1px solid var(--border); overflow-wrap: anywhere; break-inside: avoid }
