.advice { margin-bottom: 0.7rem; }
fieldset { display: grid; gap: 0; margin: 0 0 0.9rem; padding: 0; border: 0; }
legend { width: 100%; margin-bottom: 0.2rem; padding: 0 0 0.2rem; border-bottom: 1px solid var(--hairline); color: var(--ink-faint); }

.option {
  display: grid;
  grid-template-columns: 1.4rem 1fr auto;
  align-items: center;
  gap: 0;
  padding: 0.22rem 0.4rem;
  text-align: start;
  white-space: normal;
}
.option:hover { background: var(--paper-bright); }
.option[aria-pressed="true"] .name { font-weight: 700; }

.mark { display: grid; width: 0.85rem; height: 0.85rem; border: 1.5px solid var(--ink); border-radius: 50%; }
[aria-pressed="true"] .mark { background: var(--ink); box-shadow: inset 0 0 0 2px var(--paper-bright); }
.closed .mark { place-content: center; border: 0; color: var(--red); }
.closed .name { color: var(--ink-faint); text-decoration: line-through 1px color-mix(in srgb, var(--red) 60%, transparent); }

.cost { color: var(--ink-faint); font: 0.78rem var(--font-label); }
.why { display: grid; grid-column: 2 / -1; color: var(--ink-faint); font-size: 0.87rem; line-height: 1.25; }
.remedy { color: var(--red); font-style: italic; }

@media (pointer: coarse) {
  .option { padding-block: 0.55rem; }
}
