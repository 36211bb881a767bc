svg { display: block; width: 100%; stroke-linecap: round; stroke-linejoin: round; --button: var(--paper-bright); }
path, circle { stroke: var(--ink); vector-effect: non-scaling-stroke; }

/* The facets cover the inner half of the outline, which leaves a bold edge and fine lines within. */
.outline { fill: none; stroke-width: 2.4; }
.facet { fill: var(--paper-bright); stroke-width: 0.35; }
.facet.shaded { fill: #f1e9d5; }
.facet.wrong-side { fill: #ddd4bf; }
.timber .outline { stroke-width: 1.4; }
.timber .facet { fill: #e3c596; }
.timber .facet.shaded { fill: #c8a46e; }
.cord-edge { fill: none; stroke-width: 5; }
.cord { fill: none; stroke: var(--paper-bright); stroke-width: 2.8; }

.balloon path { stroke: var(--red); stroke-width: 1; }
.balloon circle { fill: var(--paper-bright); stroke: var(--red); stroke-width: 1.2; }
.balloon .dot { fill: var(--red); }
.balloon text { fill: var(--ink); font-family: var(--font-label); font-weight: 700; text-anchor: middle; dominant-baseline: central; }

.lit .facet, .lit .facet.wrong-side, .lit .facet.shaded, .balloon.lit circle:not(.dot) { fill: var(--marker); }
.lit .cord { stroke: var(--marker); }
.lit { --button: var(--marker); cursor: pointer; }
mark { padding: 0 0.3em; background: var(--marker); color: var(--ink); }
