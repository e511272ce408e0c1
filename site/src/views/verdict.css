.verdict {
  display: grid;
  grid-template-columns: repeat(3, minmax(0, 1fr));
  overflow: hidden;
  border: 1px solid var(--border);
  border-radius: 14px;
  background: var(--card);
}

.verdict > div {
  display: flex;
  flex-direction: column;
  gap: 0.45rem;
  padding: 1rem 1.25rem;
}

.verdict > div:last-child { border-inline-start: 1px solid var(--border) }

.verdict > .lead {
  gap: 0.2rem;
  color: var(--on-severity);
  background: var(--severity);
  transition: background-color 0.4s;
}

h2 {
  font-size: 0.75rem;
  letter-spacing: 0.07em;
  text-transform: uppercase;
  color: var(--muted-foreground);
}

.figure { line-height: 1.1; font-variant-numeric: tabular-nums }
.figure strong { font-size: clamp(1.6rem, 2.6vw, 2.1rem); font-weight: 750; letter-spacing: -0.02em }
.figure span { margin-inline-start: 0.3rem; font-size: 1.15rem; white-space: nowrap }
.lead .figure strong { font-size: 3.2rem; font-weight: 850 }

.reason { min-height: 2lh; margin-top: auto; font-size: 0.85rem; color: var(--muted-foreground) }
.reason b { color: var(--foreground); white-space: nowrap }
.lead :is(h2, .reason, .reason b) { color: inherit }

.meters {
  display: grid;
  grid-template-columns: auto minmax(0, 1fr);
  align-items: center;
  gap: 0.3rem 0.6rem;
  font-size: 0.75rem;
  color: var(--muted-foreground);
}

.meter, .forecast { height: 1.25rem; overflow: hidden; border-radius: 5px }

.meter { --ink: var(--affected); position: relative; background: var(--secondary) }
.meter[data-kind="blocked"] { --ink: var(--blocked) }
.meter div { position: absolute; inset-block: 0; transition: width 0.5s }
.lower { background: var(--ink) }
.upper { background: repeating-linear-gradient(135deg, var(--ink) 0 1.5px, transparent 1.5px 5px) }

.forecast { display: flex; gap: 2px }

.forecast span {
  flex: none;
  overflow: hidden;
  font-weight: 650;
  line-height: 1.25rem;
  padding-inline: 0.4rem;
  white-space: nowrap;
  color: var(--on-severity);
  background: var(--severity);
}

.forecast span:first-child { min-width: 3rem }
.forecast span:last-child { flex: 1 0 auto }
.forecast span:first-child:not(:last-child) { flex: 0 1 auto }

@media (max-width: 860px) {
  .verdict { grid-template-columns: minmax(0, 1fr) }
  .verdict > div:last-child { border-inline-start: 0; border-top: 1px solid var(--border) }
}
