.editor { width: min(30rem, 100vw); max-width: 100vw; padding-top: 0 }

.summary {
  position: sticky;
  top: 0;
  z-index: 1;
  display: flex;
  flex-wrap: wrap;
  align-items: center;
  gap: 0.6rem;
  padding-block: 0.8rem;
  border-bottom: 1px solid var(--border);
  background: var(--popover);
}

.total { flex: 1; font-weight: 600; font-variant-numeric: tabular-nums }

.notes { display: grid; grid-template-columns: minmax(0, 1fr) minmax(0, 2fr); gap: 0.6rem }

.scope { margin-block: -0.4rem 0.8rem; font-size: 0.8rem; color: var(--muted-foreground) }

section, .fix { display: grid; gap: 0.25rem; scroll-margin-bottom: 2rem }
h3 { margin: 0; font-size: 0.95rem }

.heading, .line { display: flex; flex-wrap: wrap; align-items: center; gap: 0.2rem 0.5rem }
.heading { font-size: 0.8rem }
.heading .link { font-size: inherit }
.heading h3, .line > :first-child { flex: 1; white-space: nowrap }

.found, .state { flex: 1 }
.fixes { gap: 0.6rem }

.segmented button { width: min(4.9rem, 18vw); min-height: 1.7rem; padding: 0; font-size: 0.8rem }
[aria-pressed="true"]:is([data-answer="failing"], [data-answer="unavailable"]) { color: var(--destructive-foreground); background: var(--destructive-fill) }
[aria-pressed="true"][data-answer="unknown"] { color: var(--warning) }
[aria-pressed="true"]:is([data-answer="working"], [data-answer="available"]) { color: var(--success) }

.withdraw { justify-self: start; align-self: start }
