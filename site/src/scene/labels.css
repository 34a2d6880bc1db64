text { text-anchor: middle; dominant-baseline: central; font-weight: 600; fill: var(--ink); }

.bend-number circle { fill: var(--form); }
.bend-number text { fill: var(--background); }
.bend-number, .rack-letter { font-size: 0.9em; }

.dimension path { fill: none; stroke: var(--ink); stroke-width: 1.2; }
.dimension .leader { stroke-dasharray: 2 5; opacity: 0.6; }
.height { text-anchor: end; }

/* The outline hides the dimension line behind the words. */
.span { paint-order: stroke; stroke: var(--deck); stroke-width: 1em; stroke-linejoin: round; }
