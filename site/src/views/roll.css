.roll { width: 100%; font-family: var(--font-label); text-anchor: middle; }
figure :global(.zoomable-frame > :has(.roll)) { width: 100%; }
.stretch { display: block; width: 100%; break-inside: avoid; }
rect, path { vector-effect: non-scaling-stroke; }

.cloth { fill-opacity: 0.22; stroke: var(--ink-faint); stroke-width: 0.75; }
.cut { stroke: var(--ink); stroke-width: 1.1; }
.seam { fill: #fffcf4; fill-opacity: 0.26; stroke: var(--ink); stroke-width: 0.4; stroke-dasharray: 2 2; }
.lit .seam { fill: var(--marker); fill-opacity: 0.85; cursor: pointer; }
.missing { fill: #f0b3a5; fill-opacity: 0.62; stroke: var(--red); stroke-width: 2; stroke-dasharray: 6 3; pointer-events: none; }

.tag { pointer-events: none; }
.tag path { fill: var(--paper-bright); stroke: var(--ink); stroke-width: 0.8; }
.tag text { fill: var(--ink); font-size: 12.5px; font-weight: 700; dominant-baseline: central; }
.tag text.long { font-size: 10px; }

.dimension path { fill: none; stroke: var(--red); stroke-width: 1.2; }
.dimension text { fill: var(--red); font-size: 1.2em; font-weight: 700; }
.continued { fill: var(--red); text-anchor: end; }
.cloth-end { fill: var(--red); font-weight: 700; }
.tape path { stroke: var(--ink-faint); stroke-width: 0.75; }
.tape text { fill: var(--ink-faint); font-size: 0.9em; }

/* The zoom buttons sit beside the caption, where they don't cover the tape. */
figure { position: relative; }
.table-top, figure :global(.zoomable) { position: static; }
figure :global(.zoomable-buttons) { inset: auto 0 0 auto; }
figure :global(.zoomable-buttons button) { border: 1px solid var(--hairline); background: var(--paper-bright); }
figcaption { min-height: 2.3rem; margin-top: 0.3rem; padding-right: 8rem; break-before: avoid; break-inside: avoid; }

/* A whole roll is too small to read on a phone, so there it's swiped along instead of zoomed. */
@media screen and (max-width: 700px) {
  .table-top { position: relative; overflow-x: auto; }
  figure :global(.zoomable) { width: 52rem; max-width: none; pointer-events: none; }

  /* Only the start of the roll is sure to be in sight, so the length is written there. */
  .dimension text { transform: none; text-anchor: start; }
}

/* Wherever a roll can't be zoomed out, all of it is shown. */
@media print, screen and (max-width: 700px) {
  figure :global(.zoomable-picture) { translate: none !important; scale: none !important; transition: none !important; }
  figure :global(.zoomable-buttons) { display: none; }
  figcaption { padding: 0; }
}

/* Chromium prints a pattern at full strength whatever its fill-opacity, which hides the pieces. */
@media print {
  .cloth { fill-opacity: 1; opacity: 0.22; stroke: var(--ink); stroke-width: 1.5; }
}
