.help { width: min(42rem, 100% - 24px); max-width: none }
h2 { font-size: 1.5rem; outline: none }
p { margin-bottom: 10px }
.legend { display: grid; grid-template-columns: repeat(4, 1fr); gap: 6px 4px; margin: 6px 0 14px; padding: 0; list-style: none }
.legend li { display: flex; align-items: center; gap: 4px; margin: 0; font-size: 0.85rem; line-height: 1.15 }
.legend svg { flex: none; width: 24px }
