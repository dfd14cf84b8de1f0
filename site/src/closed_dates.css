fieldset { display: grid; gap: 8px; min-width: 0; outline: none }
.range { display: grid; grid-template-columns: minmax(0, 1fr) auto minmax(0, 1fr) auto; align-items: center; gap: 6px }
.add { justify-self: start }
