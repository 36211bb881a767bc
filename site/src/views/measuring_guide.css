svg { flex: 1; width: 100%; min-height: 0; }
.leader { stroke: var(--ink-faint); stroke-width: 0.7; stroke-dasharray: 2 2; }
.span { stroke: var(--red); stroke-width: 1.6; }
circle { fill: var(--red); }
text { fill: var(--ink-faint); font-size: 12px; }
.name { fill: var(--red); font-weight: 700; }
