.map { display: grid; grid-template-columns: 4.2rem repeat(4, minmax(0, 1fr)); gap: 0.6rem 0.8rem }
.map b { font-size: 0.78rem; font-weight: 600; line-height: 1.25 }

.cell svg { display: block; width: 100%; height: auto }
.cell small { display: block; font-size: 0.72rem; font-variant-numeric: tabular-nums }
.cell .none { color: var(--muted-foreground) }

circle { stroke: transparent; stroke-width: 1.3; transition: fill 0.6s, stroke 0.6s }
[data-standing="blocked"] circle { fill: var(--blocked); stroke: var(--blocked) }
[data-standing="affected"] circle { fill: var(--affected); stroke: var(--affected) }
[data-standing="in_doubt"] circle { fill: transparent; stroke: var(--in-doubt) }
[data-standing="recovered"] circle { fill: var(--recovered); stroke: var(--recovered) }
[data-standing="recovered_if_hit"] circle { fill: var(--clear); stroke: var(--recovered) }
[data-standing="clear"] circle { fill: var(--clear) }
.asked[data-standing] circle { stroke: var(--primary-text); stroke-width: 2 }

.legend { display: flex; flex-wrap: wrap; gap: 0.2rem 1rem; margin: 0.3rem 0 0; padding: 0; font-size: 0.8rem; list-style: none }
.legend li { display: flex; align-items: center; gap: 0.3rem; margin: 0 }
.legend svg { width: 0.8rem; height: 0.8rem }

@media (max-width: 600px) {
  .map { grid-template-columns: repeat(4, minmax(0, 1fr)); gap: 0.2rem 0.4rem }
  .map > span { display: none }
  .region { grid-column: 1 / -1; margin-top: 0.3rem }
  .cell small { font-size: 0.65rem; line-height: 1.2 }
}
