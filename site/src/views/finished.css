svg { display: block; width: 100%; stroke-linecap: round; stroke-linejoin: round; --button: var(--accent); }
.outline { fill: none; stroke: var(--ink); stroke-width: 10; }
.wood { fill: #94602f; }
.shade { fill: #24140a; }
.cord-edge { fill: none; stroke: var(--ink); stroke-width: 17; }
.cord { fill: none; stroke: var(--ground); stroke-width: 11; }
.cord.contrast { stroke: #fffaf0; }
