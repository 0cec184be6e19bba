/* The two parents share rows, so that their controls stay level. */
.parent { display: grid; grid-row: span 4; grid-template-rows: subgrid; gap: 4px; padding: 12px 16px }
h2 { font-size: 1.3rem }
h2 small { font-size: 0.95rem; font-style: italic; font-weight: 400 }
.nudges { display: grid; grid-template-columns: 1fr auto 1fr; align-items: center; align-content: start; gap: 2px 8px }
.nudges button:first-child { justify-self: end }
.why { grid-column: 1 / -1; min-height: 1lh; text-align: center; font-size: 0.85rem; color: var(--muted-foreground) }
.slip { min-width: min(10rem, 50vw); text-align: center; font-weight: 600 }
.outcomes { display: grid; align-content: start; gap: 6px; margin-top: 4px; padding-top: 6px; border-top: 1px dashed #d3c7a9 }
.outcomes .new-strand { display: block; width: 100%; margin-bottom: 2px }
.ledger { font-size: 0.85rem; color: var(--muted-foreground) }
.gold { --thread: var(--gold) }
.teal { --thread: var(--teal) }
header, .notes, .brood { display: flex; flex-wrap: wrap; align-items: center; justify-content: space-between; gap: 4px 12px }
.brood { margin-bottom: 12px; padding: 8px 16px; --forecast-size: 1rem }
.out-of-reach { flex-basis: 100%; font-size: 0.9rem }

/* A long parent gets a whole row, and so does its partner, which mustn't swell to fill it. */
.two-up.stacked { grid-template-columns: minmax(0, 1fr) }
.stacked :global(.slider) { max-width: var(--natural-width); margin-inline: auto }
.stacked .outcomes .new-strand { max-width: var(--natural-width) }
