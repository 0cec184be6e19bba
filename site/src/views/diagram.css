.diagram { padding: 12px 16px }
header { display: flex; flex-wrap: wrap; align-items: baseline; gap: 2px 10px; margin-bottom: 6px }
h2 { font-size: 1.3rem }
details { font-size: 0.9rem }

/* A zoomable fills its frame by itself only with a bare SVG. */
.diagram :global(.zoomable-fit) { width: 100% }
