.printout { --key-flow: row wrap; display: none; color: #000; overflow-wrap: anywhere; print-color-adjust: exact }

@media print {
  .printout { display: block }
}

.sheet + .sheet { break-before: page }
.list-below { padding-top: 6mm; break-inside: avoid }
.list-below :global(ul) { columns: 3; column-gap: 10mm; font-size: 8pt }
.list-below :global(li) { padding-block: 1mm; break-inside: avoid }

header { display: flex; align-items: end; justify-content: space-between; gap: 10mm }
h2 { margin: 0 0 1mm; font: 600 16pt var(--font-heading) }
p { margin: 0; font-size: 9pt }
.cost { flex: none; text-align: right }

table { width: 100%; margin: 3mm 0; border-collapse: collapse; font-size: 7.5pt }
tr { break-inside: avoid }
th, td { padding: 1mm 0.4mm; border: 0.2mm solid #999; color: #000; font-size: inherit; text-align: center; white-space: nowrap }
small { display: block; color: #444; font-size: 6pt; font-weight: 400 }

.who { width: 44mm; min-width: 24mm; padding-left: 1.5mm; font-weight: 700; text-align: left; white-space: normal }
thead th { vertical-align: bottom }
.figure { padding-inline: 1.2mm; text-align: right }
.when { font-size: 6.5pt }

/* Without a width, Chromium's first print makes the column as wide as the name is long. */
.day span { display: block; align-content: unsafe center; width: 8mm; margin: 1mm auto; line-height: 1; white-space: normal; text-align: left; writing-mode: vertical-rl; rotate: 180deg }
.dark-days { background: #e6e6e6; font-style: italic; font-weight: 400 }

/* An interior day is white, which on paper takes no ink. */
.day[data-setting]:not([data-setting=interior_day]) { background: var(--setting-color) }

.code { font-weight: 700 }
.code[data-mark=work] { background: var(--work); color: var(--on-work) }
.code[data-mark=hold] { background-color: var(--hold) }
.code[data-mark=released] { color: var(--saving) }
.code.unavailable { background-image: var(--hatching) }
