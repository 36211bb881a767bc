figcaption { margin-bottom: 0.5rem; padding-top: 0.8rem; border-top: 1.5px solid var(--ink); }
figure :global(td) { height: auto; padding-block: 0.15rem; }
i { white-space: normal; }
figure :global(th) { background: var(--paper); font-weight: 700; }
figure :global(tr) { --row-background: var(--paper); }
figure :global(tr.lit) { --row-background: var(--marker); }

/* The table's own cards would give each piece a third of a phone's screen, so it's set closer. */
@media screen and (max-width: 700px) {
  figure :global(table) { font-size: 0.8rem; line-height: 1.15; }
  figure :global(:is(th, td)) { padding-inline: 0 0.35rem; font-size: inherit; white-space: normal; }
  figure :global(:is(th, td):last-child) { padding-inline: 0; }
  figure :global(th button) { gap: 0; margin: 0; padding: 0; text-align: inherit; white-space: normal; }
  figure :global(th:not([aria-sort="ascending"], [aria-sort="descending"]) svg) { display: none; }
  button { font-size: inherit; line-height: inherit; text-align: start; }
}
