.weekdays { display: flex; flex-flow: row wrap; gap: 6px 12px }
.weekdays label { gap: 5px; margin: 0 }
