.verdict { --tone: var(--green); display: flex; align-items: center; gap: 2vw; }
.verdict.short { --tone: var(--red); }

.ruling { display: grid; justify-items: center; gap: 0.1rem; }
.set { color: var(--tone); font-weight: 700; line-height: 1.1; white-space: nowrap; }

.stamp {
  padding: 0.2rem 0.8rem;
  border: 4px double var(--tone);
  color: var(--tone);
  font: 700 1.05rem/1.1 var(--font-label);
  letter-spacing: 0.1em;
  text-align: center;
  text-transform: uppercase;
  rotate: -2deg;
}

dl { display: flex; gap: 2vw; margin: 0; }
dt { color: var(--ink-faint); white-space: nowrap; }
dd { margin: 0; font-size: 1.6rem; line-height: 1.15; white-space: nowrap; }
dl > :nth-child(3) dd { color: var(--tone); font-weight: 700; }

@media (max-width: 1340px) {
  .verdict, dl { gap: max(0.9rem, 1.2vw); }
  .stamp { width: min-content; padding: 0.2rem 0.5rem; font-size: 0.8rem; }
  dt.caps { letter-spacing: 0.03em; }
  dd { font-size: 1.4rem; }
}

@media screen and (max-width: 700px) {
  .verdict { gap: 0.7rem; }
  .stamp { width: min-content; padding: 0.2rem 0.3rem; font-size: 0.65rem; }
  dl { flex: 1; flex-wrap: wrap; align-items: end; gap: 0 0.5rem; }
  dl > div { flex: 1 1 min-content; }
  dt.caps { font-size: 0.55rem; letter-spacing: 0.02em; white-space: normal; }
  dd { font-size: min(1rem, 3.8vw); }
  .set { font-size: 0.8rem; }
}
