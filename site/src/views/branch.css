.branch { display: flex; flex-direction: column; gap: 8px; min-width: 0 }
h2 { font-size: 1.15rem; padding: 8px 4px 0 }
h2 small { font: 0.85rem var(--font-sans); color: var(--muted-foreground) }
.adults { display: flex; gap: 10px; padding: 4px; overflow: auto; scrollbar-width: thin }
.adult { flex: none; width: 19rem; padding: 10px 12px }

/* A crowded branch would be slow to put in a new order, if the cards out of sight were laid out too. */
.adult { content-visibility: auto; contain-intrinsic-height: auto 13rem }

.adult:hover { --ripple: 0.6s }
.chosen { border-color: var(--primary); box-shadow: 0 0 0 1px var(--primary) }
header { margin-bottom: 4px; display: flex; flex-wrap: wrap; align-items: baseline; gap: 0 6px }
.carries { margin: 2px 0 4px; padding: 1px 0 2px; border-radius: 8px; background: #8a6d1f1c }
figcaption { margin: 0; padding-inline: 6px; font-size: 0.75rem; line-height: 1.1; font-style: italic; color: #6b5d78 }
footer { display: flex; align-items: center }
footer :global(.features) { flex: 1 }
h3 { font-size: 1.05rem }
header small { margin-right: auto }
header .seats { margin-left: auto }
.seats { display: flex; gap: 4px }
.seats button { padding-inline: 8px }
.seats [aria-pressed="true"] { background: var(--primary); color: white }

@media (min-width: 960px) {
  .branch { position: sticky; top: 8px; max-height: calc(100dvh - 16px) }
  .adults { flex-direction: column }
  .adult { width: auto }
}
