/* These stay in sight, since the answer that brings one may be given far down the page. */
.warnings {
  position: sticky;
  top: 0;
  z-index: 5;
  display: grid;
  gap: 0.4rem;
  width: 100%;
  max-height: 35dvh;
  overflow-y: auto;
  border-radius: var(--radius);
  background: var(--card);
}

.alert { display: flex; flex-flow: row wrap; align-items: center; gap: 0.4rem 1rem }
.alert p { flex: 1 1 16rem; margin: 0; overflow-wrap: anywhere }
