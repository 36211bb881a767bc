.dye-tulip { --ground: #f0dfba; --figure: #bb4430; --accent: #5f7d54; }
.dye-damask { --ground: #6f2638; --figure: #c58a62; --accent: #9c4c55; }
.dye-rosette { --ground: #38547c; --figure: #dfe2dc; --accent: #dba748; }
.dye-ticking { --ground: #f1ebdb; --figure: #46617f; --accent: #9eb0c0; }
.dye-velvet { --ground: #3d735d; --figure: #9cc4a9; --accent: #2f5f4b; }
.dye-linen { --ground: #d8c59f; --figure: #8a6f45; --accent: #b59e72; }

.ground { fill: var(--ground); }
.figure { fill: var(--figure); }
.accent { fill: var(--accent); }
.vein { fill: none; stroke: var(--ground); stroke-width: 1.2; }
.ogee { fill: none; stroke: var(--accent); stroke-width: 3; }
.slub { stroke: var(--accent); stroke-width: 3; opacity: 0.5; }

.swatch { display: block; width: 100%; outline: 1px solid var(--hairline); }
