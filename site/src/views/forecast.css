.forecast { display: flex; align-items: center; gap: 4px; font-size: var(--forecast-size, 0.85rem); color: var(--primary) }
.chance { padding: 1px 8px; border-radius: 1rem; background: var(--ink); color: #ffe58a; white-space: nowrap }
.hopeless { color: #594d60 }
.hopeless .chance { background: #eee8da; color: inherit }
