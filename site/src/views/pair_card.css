.pair {
  display: grid;
  grid-template-columns: repeat(2, minmax(0, 1fr));
  gap: 0.9rem;
  margin: 0;
  padding: 0.9rem;
  border: 1px solid var(--border);
  border-radius: var(--radius);
  background: var(--card);
  overflow-wrap: anywhere;
}

.pair:hover { --plays: running }
.side { display: grid; grid-template-columns: minmax(0, 1fr); align-content: start; gap: 0.6rem }

.picture { display: grid; justify-items: center; width: 100%; padding: 0.4rem 0 0; border-radius: 8px; background: var(--stage) }
.picture :global(svg) { max-width: 15rem }

dl { display: grid; grid-template-columns: 1fr; gap: 1px; margin: 0 }
dl div { display: flex; flex-wrap: wrap; justify-content: space-between; gap: 0 0.6rem; padding: 0.15rem 0.4rem; border-radius: 5px }
dt { font-size: 0.8rem; font-weight: 400; color: var(--muted-foreground) }
dd { margin: 0; font-weight: 600 }
.differs { background: color-mix(in srgb, var(--mark) 14%, transparent) }
.differs dd::before { content: "≠ "; color: var(--mark) }

.verdict { display: flex; flex-wrap: wrap; grid-column: 1 / -1; align-items: end; gap: 0.5rem; padding-top: 0.8rem; border-top: 1px solid var(--border) }
.verdict p { margin: 0 }
.verdict > p { flex: 1 1 12rem; align-self: center }
.preview { display: grid; flex: 1 1 18rem; gap: 0.35rem; font-size: 0.85rem }

@media (max-width: 34rem) {
  dl div { flex-direction: column }
}
