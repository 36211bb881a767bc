figcaption { margin-bottom: 0.5rem; padding-top: 0.8rem; border-top: 1.5px solid var(--ink); }
figure :global(td) { height: auto; padding-block: 0.15rem; }
figure :global(th) { background: var(--paper); font-weight: 700; }
figure :global(tr) { --row-background: var(--paper); }
figure :global(tr.lit) { --row-background: var(--marker); }
