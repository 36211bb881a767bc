.shortage { display: flex; flex-wrap: wrap; gap: 0.3rem 0.6rem; }
.shortage :global(.offer) { flex: 1 1 14rem; align-content: start; line-height: 1.25; }
h2 { width: 100%; margin: 0; color: var(--red); }

@media print {
  .shortage { display: none; }
}
