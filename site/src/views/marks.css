path, circle { stroke: var(--ink); stroke-width: 0.7; vector-effect: non-scaling-stroke; }
.fold, .join { fill: none; }
.join { stroke-dasharray: 4 3; }
.stud { fill: var(--button); }
