header { padding: 0.9rem 1.3rem 0.7rem; background: var(--ink); color: var(--paper); }
header p { margin: 0; color: var(--marker); }
h1 { margin: 0; font-size: 1.6rem; line-height: 1.25; }

.answer, .tools { display: grid; align-items: center; padding: 0.6rem 1.6rem; border-bottom: 3px double var(--ink); background: var(--paper); }

aside { padding: 1rem 1.3rem; background: var(--paper-shade); }
section + section { margin-top: 1.2rem; }
h2 { margin: 0 0 0.6rem; padding-bottom: 0.15rem; border-bottom: 1.5px solid var(--ink); font-size: 1.15rem; }
h2 span { margin-right: 0.3em; color: var(--red); }

main { display: grid; grid-template-columns: minmax(0, 1fr); align-content: start; gap: 0.9rem; padding: 0.8rem 1.6rem 2rem; }

.plate { display: grid; grid-template-columns: minmax(0, 5fr) minmax(0, 2fr); align-items: end; gap: 1.2rem; }
.plate :global(svg) { max-height: max(20rem, 100dvh - 28rem); }

/* The choices scroll by themselves, so the figures stay in sight while they're tried. */
@media screen and (min-width: 1000px) {
  .manual { display: grid; grid-template: auto minmax(0, 1fr) / 26rem minmax(0, 1fr) auto; height: 100dvh; }
  aside, main { position: relative; overflow-y: auto; }
  main { grid-column: 2 / -1; }
  aside { border-right: 1px solid var(--ink); }
}

@media screen and (max-width: 999.9px) {
  .manual { display: flex; flex-direction: column; }
  .answer { position: sticky; top: 0; z-index: 5; }
  .answer, header, aside, main { padding-inline: 0.9rem; }
}
