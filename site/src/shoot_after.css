.field { display: grid; gap: 6px }
label { margin: 0 }
