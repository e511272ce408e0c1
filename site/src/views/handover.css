#record { grid-column: 1 / -1 }

.contents { display: grid; grid-template-columns: minmax(0, 5fr) minmax(0, 7fr); align-items: start; gap: 0.5rem 3rem }

dl { display: block; margin: 0 }
dt { margin: 0; font-size: 0.78rem; font-weight: 400; color: var(--muted-foreground) }
dd { margin: 0.1rem 0 0.8rem }
.total { font-size: 1.4rem; font-variant-numeric: tabular-nums }

ol { margin: 0; padding: 0; font-size: 0.88rem; list-style: none }
li { display: flex; gap: 0.8rem; margin: 0; padding-block: 0.3rem; overflow-wrap: anywhere }
li + li { border-top: 1px solid var(--border) }
.when { flex: none; min-width: 4.2rem; color: var(--muted-foreground); font-variant-numeric: tabular-nums }

@media (max-width: 1000px) {
  .contents { grid-template-columns: minmax(0, 1fr) }
}
