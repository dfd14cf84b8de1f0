.weekdays { display: grid; grid-template-columns: repeat(7, 1fr); gap: 4px }
.weekdays label { display: grid; grid-template-columns: 100%; justify-items: center; gap: 2px; margin: 0 }
