.card-back, .swatch { stroke: var(--ink); stroke-width: 1.5 }
.card-back { fill: #fffdf6 }
.swatch { fill: var(--skin); transition: fill 0.6s }
.thread { stroke: var(--thread, #b9a8c9); stroke-width: 6; stroke-linecap: round }

/* A browser moves a tap to the nearest thing that reacts to one. Without this, that may be a knot. */
.tile:active { opacity: 0.7 }
