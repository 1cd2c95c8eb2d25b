.tile {
  position: relative;
  display: grid;
  grid-template-columns: minmax(0, 1fr);
  gap: 0.4rem;
  padding: 0 0.8rem 0.8rem;
  overflow-wrap: anywhere;
  cursor: pointer;
}

.tile:hover, .tile:focus-within { --plays: running }
.tile > * { margin: 0 }

.picture {
  display: grid;
  justify-items: center;
  margin: 0 -0.8rem 0.2rem;
  padding-top: 0.4rem;
  background: var(--stage);
  border-radius: var(--radius) var(--radius) 0 0;
}

.picture :global(svg) { max-width: 12.5rem }

h3 { display: flex; flex-wrap: wrap; align-items: baseline; gap: 0 0.5rem; font-size: 1.25rem }
.opener { width: auto; font: inherit; white-space: normal; text-align: start }
h3 small { font: 400 0.85rem var(--font-sans); color: var(--muted-foreground) }
.form, .awaited { font-size: 0.8rem; line-height: 1.35; color: var(--muted-foreground) }

.regions { display: flex; flex-wrap: wrap; gap: 0.25rem }

.region {
  display: inline-flex;
  align-items: center;
  gap: 0.2rem;
  padding: 0.05rem 0.5rem;
  border: 1px dashed var(--warning-mark);
  border-radius: 1rem;
  color: var(--warning);
  font-size: 0.75rem;
  font-weight: 600;
  white-space: nowrap;
}

.region.is-confirmed { border: 1px solid transparent; background: var(--success-soft); color: var(--success) }
