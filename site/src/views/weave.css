.ground { fill: var(--ground); }
.figure { fill: var(--figure); }
.accent { fill: var(--accent); }
.vein { fill: none; stroke: var(--ground); stroke-width: 1.2; }
.ogee { fill: none; stroke: var(--accent); stroke-width: 3; }
.slub { stroke: var(--accent); stroke-width: 3; opacity: 0.5; }

.swatch { display: block; width: 100%; outline: 1px solid var(--hairline); }
