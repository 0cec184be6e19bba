/* The name lets presses through, since it may lie over a knot or another tile. */
:global(.gene-name) { pointer-events: none; white-space: nowrap }
