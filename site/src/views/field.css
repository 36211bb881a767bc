label { gap: 0.15rem; margin: 0; }
.caps { color: var(--ink-faint); letter-spacing: 0.05em; }
input { width: 100%; min-width: 0; }
.input { padding-right: 0.5rem; }
.refusal { margin: 0; color: var(--red); font-size: 0.9rem; line-height: 1.25; }
