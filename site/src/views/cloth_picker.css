.measures { display: grid; grid-template-columns: repeat(3, minmax(0, 1fr)); gap: 0.5rem 0.6rem; margin-top: 0.6rem; }
label { gap: 0.15rem; margin: 0; }
label .caps { color: var(--ink-faint); letter-spacing: 0.05em; }
select { width: 100%; min-width: 0; }
.nap { gap: 0.4rem; align-self: end; padding-bottom: 0.5rem; }
.measures :global(.refusal) { grid-column: 1 / -1; order: 1; }
.advice { grid-column: 1 / -1; }

/* This field is the last control, so its refusal goes beside it, where it's sure to be in sight. */
.plain-width { display: grid; grid-template-columns: 8.5rem minmax(0, 1fr); align-items: start; gap: 0.6rem; min-height: 4.5rem; }
.plain-width :global(.refusal) { grid-column: 2; }
