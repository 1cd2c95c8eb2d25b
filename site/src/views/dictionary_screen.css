.entry {
  display: grid;
  grid-template-columns: 11rem minmax(0, 1fr);
  gap: 0.6rem 1.5rem;
  padding-top: 1.1rem;
  border-top: 1px solid var(--border);
  overflow-wrap: anywhere;
  break-inside: avoid;
}

.entry h2 { margin: 0; font-size: 1.9rem }
.entry hgroup p { margin: 0; font-style: italic }
small { display: block; color: var(--muted-foreground) }

.variants { display: grid; grid-template-columns: repeat(auto-fill, minmax(min(100%, 21rem), 1fr)); gap: 1rem }

.variant {
  display: grid;
  grid-template-columns: minmax(0, 5fr) minmax(0, 2fr);
  align-content: start;
  align-items: center;
  gap: 0.6rem 0.8rem;
  padding: 0.8rem;
  border: 1px solid var(--border);
  border-radius: var(--radius);
  background: var(--card);
}

.variant:hover { --plays: running }
.is-elsewhere { border: 1px dashed var(--input); background: none }
.picture { width: 100%; padding: 0.4rem 0 0; border-radius: 8px; background: var(--stage) }
.words { display: grid; grid-column: 1 / -1; gap: 0.2rem }
.words h3 { margin: 0; font-size: 1.05rem }
.words p { margin: 0 }

@media (max-width: 44rem) {
  .entry { grid-template-columns: minmax(0, 1fr) }
}

@media print {
  .no-print { display: none }
  .variants { grid-template-columns: 1fr 1fr }
}
