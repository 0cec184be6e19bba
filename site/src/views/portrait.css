.portrait, .carried-strand { display: block; width: 100% }
.highlight { fill: #ffe58a; opacity: 0.6 }
.features { display: flex; flex-wrap: wrap; gap: 4px; margin: 0; padding: 0; list-style: none }
.features li { margin: 0; padding: 1px 8px; border-radius: 1rem; font-size: 0.8rem; font-weight: 600 }
.tone-plain { background: #eee8da; color: #594d60 }
.tone-missing { background: #fde0d8; color: #9c2b14 }
.tone-spare { background: #dcefc4; color: #33591a }
.tone-special { background: #e9dafb; color: #54258f }
