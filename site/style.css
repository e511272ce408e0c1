@import "stet/look";

@palette { color: #3d56c9; gray: cool; buttons: ink }

:root {
  --blocked: light-dark(#b3172f, #ff5d6e);
  --affected: light-dark(#f0861c, #f9a23f);
  --in-doubt: light-dark(#c46a0c, #d8903e);
  --clear: light-dark(#d5dae3, #394150);
}

[data-severity="clear"] { --severity: #566173; --on-severity: white }
[data-severity="sev4"] { --severity: #2c64b8; --on-severity: white }
[data-severity="sev3"] { --severity: #f5c542; --on-severity: #2b2100 }
[data-severity="sev2"] { --severity: #c4490c; --on-severity: white }
[data-severity="sev1"] { --severity: #9c1028; --on-severity: white }

html, body { background: var(--sidebar) }

.page { max-width: 84rem; margin-inline: auto; padding: 0 clamp(0.75rem, 2vw, 1.5rem) 2.5rem }
.page > main { display: grid; grid-template-columns: minmax(0, 1fr); gap: 1rem }

.masthead {
  display: flex;
  flex-wrap: wrap;
  align-items: center;
  justify-content: space-between;
  gap: 0.5rem 1rem;
  padding-block: 0.8rem;
}

.masthead h1 { display: flex; align-items: center; gap: 0.5rem; font-size: 1.25rem }
.masthead h1 svg { color: var(--blocked) }

@media (prefers-reduced-motion: reduce) {
  * { transition: none !important; animation: none !important }
}
