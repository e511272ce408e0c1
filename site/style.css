@import "stet/look";

@palette { color: #3d56c9; gray: cool; buttons: ink }

:root {
  --background: var(--card);
  --blocked: light-dark(#b3172f, #ff5d6e);
  --affected: light-dark(#f0861c, #f9a23f);
  --in-doubt: light-dark(#c46a0c, #d8903e);
  --recovered: light-dark(#1a9478, #3fc9a5);
  --clear: light-dark(#d5dae3, #394150);
}

[data-severity="clear"] { --severity: #566173; --on-severity: white }
[data-severity="sev4"] { --severity: #2c64b8; --on-severity: white }
[data-severity="sev3"] { --severity: #f5c542; --on-severity: #2b2100 }
[data-severity="sev2"] { --severity: #c4490c; --on-severity: white }
[data-severity="sev1"] { --severity: #9c1028; --on-severity: white }
.lead.resolved, .severity-tag.resolved { --severity: #13705b; --on-severity: white }

html, body { background: var(--sidebar) }

.page { max-width: 84rem; margin-inline: auto; padding: 0 clamp(0.75rem, 2vw, 1.5rem) 2.5rem }
.page > main { display: flex; flex-direction: column; gap: 1rem }

.workspace { display: grid; grid-template-columns: minmax(0, 5fr) minmax(0, 7fr); gap: 1rem }

.panel {
  display: flex;
  flex-direction: column;
  gap: 0.8rem;
  padding: 1rem 1.25rem;
  border: 1px solid var(--border);
  border-radius: 14px;
  outline: 0;
  background: var(--card);
}

.panel > header { display: flex; flex-wrap: wrap; align-items: center; justify-content: space-between; gap: 0.5rem }

.panel > header h2 {
  margin: 0;
  font-size: 0.75rem;
  letter-spacing: 0.07em;
  text-transform: uppercase;
  color: var(--muted-foreground);
}

.severity-tag {
  padding: 0.1rem 0.45rem;
  border-radius: 5px;
  font-size: 0.75rem;
  font-weight: 700;
  white-space: nowrap;
  color: var(--on-severity);
  background: var(--severity);
}

.time-field { display: flex; flex-flow: row wrap; gap: 0.45rem }
.time-field input { flex: 1 1 12rem; width: auto }
.time-field p { flex-basis: 100% }

@media (max-width: 1000px) {
  .workspace { grid-template-columns: minmax(0, 1fr) }
}

@media (prefers-reduced-motion: reduce) {
  * { transition: none !important; animation: none !important }
}
