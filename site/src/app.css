header { padding: 0.9rem 1.3rem 0.7rem; background: var(--ink); color: var(--paper); }
header p { margin: 0; color: var(--marker); }
h1 { margin: 0; font-size: 1.6rem; line-height: 1.25; }

.answer, .tools { display: grid; align-items: center; padding: 0.6rem 1.6rem; border-bottom: 3px double var(--ink); background: var(--paper); }

.tools { padding-inline: 0 0.8rem; }

aside { padding: 1rem 1.3rem; background: var(--paper-shade); }
section + section { margin-top: 1.2rem; }
h2 { margin: 0 0 0.6rem; padding-bottom: 0.15rem; border-bottom: 1.5px solid var(--ink); font-size: 1.15rem; }
h2 span { margin-right: 0.3em; color: var(--red); }

main { display: grid; grid-template-columns: minmax(0, 1fr); align-content: start; gap: 0.9rem; padding: 0.8rem 1.6rem 2rem; }

.plate { display: grid; grid-template-columns: minmax(0, 5fr) minmax(0, 2fr); align-items: end; gap: 1.2rem; }
.plate :global(svg) { height: clamp(19rem, 100dvh - 13rem - 17vw, 32vw); }
.ticket { display: none; }

/* The choices scroll by themselves, so the figures stay in sight while they're tried. */
@media screen and (min-width: 1100px) {
  .manual { display: grid; grid-template: auto minmax(0, 1fr) / clamp(24rem, 28vw, 28rem) minmax(0, 1fr) auto; height: 100dvh; }
  aside, main { position: relative; overflow-y: auto; }
  main { grid-column: 2 / -1; }
  aside { border-right: 1px solid var(--ink); }
}

/* In one column, the choices come before the figures, and the verdict stays over them. */
@media screen and (max-width: 1099.9px) {
  .manual { display: flex; flex-direction: column; }
  .answer { position: sticky; top: 0; z-index: 5; }
  .answer, header, aside { padding-inline: 0.9rem; }
  .tools { padding-block: 0.2rem; border: 0; }
  aside :global(:is(button, input, select)) { scroll-margin-top: 6.5rem; }
  main { padding: 0.9rem; }
}

@media screen and (max-width: 700px) {
  h1 { font-size: 1.4rem; }
  .plate { grid-template-columns: minmax(0, 1fr); gap: 0.6rem; }
  .plate :global(svg) { height: auto; }
  .plate :global(#finished svg) { height: 12rem; }
}

@media print {
  .manual { --paper: white; print-color-adjust: exact; }
  header { background: none; color: var(--ink); }
  header p { color: var(--red); }
  header, .answer, main { padding-inline: 0.8rem; }
  aside, .tools { display: none; }
  main, .ticket { display: block; }
  main > :global(*) { margin-bottom: 1rem; }
  .plate { break-inside: avoid; }
  .plate :global(svg) { height: 20rem; }
}
