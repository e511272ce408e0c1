blockquote {
  display: grid;
  gap: 0.7rem;
  margin: 0;
  padding: 1rem 1.1rem;
  border: 0;
  border-radius: 10px;
  font: 1.02rem/1.5 Charter, Georgia, "DejaVu Serif", serif;
  overflow-wrap: anywhere;
  color: var(--foreground);
  background: var(--muted);
}

blockquote p { margin: 0 }
blockquote p:first-child { font-weight: 700 }

.promise { display: flex; gap: 0.45rem; font-size: 0.8rem; color: var(--muted-foreground) }
.promise :global(svg) { flex: none; margin-top: 0.1rem; color: var(--success) }
