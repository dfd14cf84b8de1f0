.scroller { contain: content; will-change: scroll-position; max-height: max(40rem, 100dvh - 2rem); overflow: auto; border-radius: 0 0 12px 12px }

/* The focus is scrolled clear of the strips and the names, unless it's on them. A browser leaves
   a partly hidden column where it is, so this allows for one column more. */
.scroller { scroll-padding: 12rem 0 0 18rem }
.scroller:has(thead:focus-within) { scroll-padding-top: 0 }
.scroller:has(.who:focus-within) { scroll-padding-left: 0 }

table { width: 100%; margin: 0; user-select: none; border-collapse: separate; border-spacing: 0; font-size: 0.85rem }
thead { position: sticky; top: 0; z-index: 3; background: var(--card) }
tr, tr:hover { background: none }
th, td { padding: 0; border: 0; background: none; font-weight: 400; text-align: center; white-space: nowrap }
small { display: block; color: var(--muted-foreground); font-size: 0.7rem; line-height: 1.3 }

.after-break { border-left: 1px solid var(--input) }
.strips .after-break { border-left-color: transparent }

.who {
  position: sticky;
  left: 0;
  z-index: 2;
  width: 13.5rem;
  padding: 0 12px 0 20px;
  background: var(--card);
  text-align: left;
}

.who button { display: block; width: 100%; max-width: 13rem; padding: 0; text-align: left }
.who button:hover .name { color: var(--primary-text); text-decoration: underline }
.who button > * { overflow: hidden; text-overflow: ellipsis; white-space: nowrap }
.who .name { display: block; color: var(--foreground); font-weight: 600; line-height: 1.3 }

/* These have room for most totals. A longer one moves the cells, which painting.stet allows for. */
.figure { width: 3.2rem; min-width: 3.2rem; padding: 0 8px; font-variant-numeric: tabular-nums; text-align: right }
.figure:last-child { width: 7rem; min-width: 7rem; padding-right: 20px }
.cost { font-weight: 600 }
.waiting { color: var(--hold-text); font-weight: 600 }

.strips th { min-width: 44px; padding: 12px 2px 0 }

.dates th { padding-block: 6px; border-bottom: 1px solid var(--input); color: var(--muted-foreground); font-size: 0.72rem; vertical-align: bottom }
.date span { color: var(--foreground); font-size: 0.7rem; letter-spacing: -0.02em }

.actor > * { height: 42px; border-bottom: 1px solid var(--border) }

.totals > * { height: 28px }
.by-date > * { height: 52px; padding-bottom: 8px; vertical-align: bottom }
.by-date .who { color: var(--hold-text); font-weight: 600 }
.bar { display: block; margin: 0 8px 2px; border-radius: 3px 3px 0 0; background: var(--hold) }

#corner { --key-settings-width: 8.7rem; vertical-align: bottom }
.key-below { --key-flow: row wrap; padding: 4px 14px 14px }

@media (max-width: 700px) {
  .scroller { scroll-padding-left: 10.5rem }
  .who { width: 7.5rem; padding: 0 6px 0 12px; box-shadow: 1px 0 var(--border) }
  .who button { width: 6.6rem; padding-block: 3px }
  .who button > small { white-space: normal; overflow-wrap: anywhere }
}
