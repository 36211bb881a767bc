svg { width: 100%; height: 3.8rem; }
path { fill: var(--paper-bright); stroke: var(--ink); stroke-width: 0.6; stroke-linejoin: round; vector-effect: non-scaling-stroke; }
