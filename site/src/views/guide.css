.plates { display: grid; grid-template-columns: repeat(auto-fill, minmax(min(17rem, 100%), 1fr)); gap: 12px }
.plate { display: grid; grid-row: span 3; grid-template-rows: subgrid; gap: 2px; padding: 12px 14px }
.plate:hover { --ripple: 0.6s }
.plate p { font-size: 0.85rem }
h2 { font-size: 1.15rem }
h2 small { display: block; font: 0.8rem var(--font-sans); color: var(--muted-foreground) }
.credit { font-weight: 600; color: var(--primary) }
.shadow { filter: grayscale(1) blur(1px); opacity: 0.3; pointer-events: none }
.goal { display: flex; flex-wrap: wrap; align-items: center; gap: 6px 10px; padding: 8px 14px; border-radius: 12px; background: var(--ink); color: #ffe58a }
.goal p { flex: 1 1 15rem; color: #eadcf8 }
.goal strong { color: #ffe58a }
