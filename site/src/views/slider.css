.slider { display: block; width: 100%; touch-action: pan-y pinch-zoom; user-select: none; --ripple: 0.9s }
text { font-size: 15px; font-style: italic; text-anchor: end; fill: #6b5d78 }
.carried { cursor: grab; transition: translate 0.2s }
.grip { fill: #8a6d1f1c }
.carried:hover .grip { fill: #8a6d1f33 }
.ribbon { fill: none; stroke-width: 6; stroke-linecap: round; stroke-linejoin: round }
.gold { stroke: var(--gold) }
.teal { stroke: var(--teal) }
.knot { cursor: pointer }
.knot:focus:not(:focus-visible) { outline: none }
.bead { fill: white; stroke: #8f7ba6; stroke-width: 2 }
.knot:hover .bead { fill: #dcc2fb }
.knot[aria-pressed="true"] .bead { fill: var(--ink); stroke: white; stroke-width: 3 }
.dragging .carried { cursor: grabbing; transition: none }
.dragging .ribbon, .dragging .knot { opacity: 0 }
