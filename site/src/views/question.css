.source { color: var(--muted-foreground); overflow-wrap: anywhere }
.source b { color: var(--foreground) }
.asking h3 { margin-block: 0.2rem; font-size: 1.55rem; line-height: 1.2; letter-spacing: -0.02em }
.reason { color: var(--primary-text) }

.choices { display: grid; gap: 0.45rem }

.choice {
  display: flex;
  flex-wrap: wrap;
  justify-content: flex-start;
  gap: 0.1rem 0.6rem;
  height: auto;
  min-height: 2.9rem;
  padding: 0.5rem 0.8rem;
  border-radius: 10px;
  font-size: 1rem;
}

.choice:hover { border-color: var(--primary-text); background: var(--selected) }
.choice :global(kbd kbd) { background: var(--card) }
.choice b { margin-inline-end: auto }
.unsure { border: 1px dashed var(--input); background: none }
.outcome { font-size: 0.82rem; font-weight: 400; color: var(--muted-foreground); font-variant-numeric: tabular-nums; text-align: end }
.outcome span { display: block }

.coming-up { margin-top: auto; font-size: 0.85rem }
.coming-up ol { margin: 0; padding: 0; list-style: none }
.coming-up :is(p, li) { display: flex; justify-content: space-between; gap: 1rem; margin: 0; padding-block: 0.3rem }
.coming-up p { font-size: 0.75rem; color: var(--muted-foreground) }
.coming-up li { border-top: 1px solid var(--border) }
.coming-up li span:first-child { overflow-wrap: anywhere }

.finished { display: grid; justify-items: center; gap: 0.6rem; margin: auto; padding: 2rem 1rem; text-align: center }
.finished > :global(svg) { width: 2.5rem; height: 2.5rem; color: var(--primary-text) }
.finished p { max-width: 24rem; color: var(--muted-foreground) }

@media (max-width: 600px) {
  .choice > :global(kbd) { display: none }
  .outcome { order: 1; flex-basis: 100%; text-align: start }
}
