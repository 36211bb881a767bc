figcaption { margin-bottom: 0.5rem; padding-top: 0.8rem; border-top: 1.5px solid var(--ink); }
figure :global(td) { height: auto; padding-block: 0.15rem; }
figure :global(th) { font-weight: 700; }
.lit { --row-background: var(--marker); }
