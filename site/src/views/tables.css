.filters { display: flex; flex-wrap: wrap; align-items: center; gap: 0.4rem }
.sum { margin-inline-start: auto; font-weight: 600; font-variant-numeric: tabular-nums }

/* On a phone the tables scroll sideways, since a card would show their numbers without headings. */
:is(.groups, .rules) :global(table) { min-width: 39rem; white-space: nowrap }
.groups { max-height: 20rem }
:is(.groups, .rules) :global(:is(td, th)) { height: auto; padding: 0.22rem 0.4rem; font-size: 0.82rem }

.note { margin: auto 0 0; font-size: 0.8rem; color: var(--muted-foreground) }
