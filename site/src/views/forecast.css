.forecast { display: flex; align-items: center; gap: 4px; font-size: 0.85rem; color: var(--primary); white-space: nowrap }
.chance { padding: 1px 8px; border-radius: 1rem; background: var(--ink); color: #ffe58a }
.hopeless { color: #594d60 }
.hopeless .chance { background: #eee8da; color: inherit }
