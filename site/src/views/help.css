.help { width: min(42rem, 100% - 24px); max-width: none }
h2 { font-size: 1.5rem; outline: none }
p { margin-bottom: 10px }
