@import "stet/look";

@palette { color: #a8321f; gray: warm; buttons: ink }

/* The page is a printed manual, so it's black and red on cream whatever the device's theme. */
:root {
  --paper: #f7f1e3;
  --paper-shade: #eee6d2;
  --paper-bright: #fffcf4;
  --ink: #27221c;
  --ink-faint: #675d4e;
  --hairline: #cbbfa5;
  --red: #a8321f;
  --green: #2c6140;
  --marker: #f6cf57;
  --radius: 2px;
  --font-size: 15px;
  --font-sans: "Iowan Old Style", "Palatino Linotype", Palatino, Charter, Georgia, "Liberation Serif", serif;
  --font-heading: var(--font-sans);
  --font-label: "Gill Sans", "Gill Sans MT", "Helvetica Neue", Arial, "Liberation Sans", sans-serif;
}

@media screen {
  body { background: var(--paper); }
}

.manual {
  --background: var(--paper);
  --card: var(--paper-bright);
  --popover: var(--paper-bright);
  --muted: var(--paper-shade);
  --border: var(--hairline);
  color: var(--ink);
  font-variant-numeric: lining-nums;
}

.caps {
  font: 600 0.7rem/1.3 var(--font-label);
  letter-spacing: 0.1em;
  text-transform: uppercase;
}

.advice { margin: 0; color: var(--ink-faint); font-size: 0.87rem; line-height: 1.25; }

figure { margin: 0; min-width: 0; }
figcaption { color: var(--ink-faint); font-size: 0.9rem; line-height: 1.3; }
figcaption b { color: var(--red); margin-right: 0.5em; }

/* The frames and the sample cloths are picked from a row of tiles. */
.tiles { display: grid; grid-auto-columns: minmax(0, 1fr); grid-auto-flow: column; gap: 0.15rem; }

.tile {
  display: grid;
  grid-template-columns: minmax(0, 1fr);
  align-content: start;
  gap: 0.15rem;
  padding: 0.25rem 0.15rem;
  border: 1.5px solid transparent;
  font-size: 0.8rem;
  line-height: 1.1;
  text-align: center;
  white-space: normal;
}
.tile:hover { background: var(--paper-bright); }
.tile[aria-pressed="true"] { border-color: var(--ink); background: var(--paper-bright); }
.tile small { color: var(--ink-faint); font: 0.7rem var(--font-label); }
.tile .too-long { color: var(--red); font-weight: 700; }

/* The colors of each sample cloth. */
.dye-tulip { --ground: #f0dfba; --figure: #bb4430; --accent: #5f7d54; }
.dye-damask { --ground: #6f2638; --figure: #c58a62; --accent: #9c4c55; }
.dye-rosette { --ground: #38547c; --figure: #dfe2dc; --accent: #dba748; }
.dye-ticking { --ground: #f1ebdb; --figure: #46617f; --accent: #9eb0c0; }
.dye-velvet { --ground: #3d735d; --figure: #9cc4a9; --accent: #2f5f4b; }
.dye-linen { --ground: #d8c59f; --figure: #8a6f45; --accent: #b59e72; }
