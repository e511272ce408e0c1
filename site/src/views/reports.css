.overlap { margin: 0; padding: 0.6rem 0.8rem; border-radius: 10px; font-size: 0.88rem; background: var(--selected) }

article { display: grid; gap: 0.3rem; padding-top: 0.8rem; border-top: 1px solid var(--border); overflow-wrap: anywhere }
article header { display: flex; flex-wrap: wrap; align-items: center; gap: 0.2rem 0.6rem }
h3 { margin: 0; font-size: 1.05rem }
.reach { margin-inline-end: auto; font-size: 0.85rem; color: var(--muted-foreground); font-variant-numeric: tabular-nums }
.summary { margin: 0 }

dl { display: grid; grid-template-columns: 4.2rem minmax(0, 1fr); align-items: start; gap: 0.3rem 0.5rem; margin: 0.2rem 0 0 }
dt { margin: 0.15rem 0 0; font-size: 0.78rem; font-weight: 400; color: var(--muted-foreground) }
dd { display: flex; flex-wrap: wrap; gap: 0.3rem; margin: 0 }

.chip {
  position: relative;
  display: inline-flex;
  align-items: center;
  gap: 0.2rem;
  padding: 0.05rem 0.45rem;
  border: 1px solid transparent;
  border-radius: 6px;
  font-size: 0.8rem;
  background: var(--secondary);
}

.chip :global(svg) { width: 0.8rem; height: 0.8rem }
.chip[data-answer="failing"] { font-weight: 600; color: var(--destructive); background: var(--destructive-soft) }
.chip[data-answer="unknown"] { border: 1px dashed var(--in-doubt); color: var(--warning); background: none }
.chip[data-answer="working"] { color: var(--muted-foreground); background: var(--muted) }
.chip.fixed { font-weight: 600; color: var(--success); background: var(--success-soft) }
