.contents { display: contents }
.aside { padding: 16px 20px }
h2 { margin: 0 0 10px; font-size: 1.2rem }
