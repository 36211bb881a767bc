.question { display: grid; gap: 0.6rem; }
.question > * { margin: 0; }
.caps { color: var(--red); }
h2 { font-size: 1.45rem; }
.primary { justify-self: end; margin-top: 0.5rem; }

.offer {
  display: grid;
  justify-content: stretch;
  gap: 0.1rem;
  padding: 0.6rem 0.8rem;
  border: 1px solid var(--ink);
  text-align: start;
  white-space: normal;
}
.offer:hover { background: var(--marker); }
small { color: var(--ink-faint); font-size: 0.88rem; }
