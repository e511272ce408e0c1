header {
  display: flex;
  flex-wrap: wrap;
  align-items: center;
  justify-content: space-between;
  gap: 0.5rem 1rem;
  padding-block: 0.8rem;
}

h1 { display: flex; align-items: center; gap: 0.5rem; font-size: 1.3rem }
h1 :global(svg) { color: var(--blocked) }
hgroup p { margin-top: 0.3rem; font-size: 0.88rem }

.commands { display: flex; flex-wrap: wrap; gap: 0.25rem }
.alert { margin-bottom: 1rem }
