.terms { display: grid; grid-template-columns: repeat(auto-fill, minmax(15rem, 1fr)); gap: 0.7rem; margin: 0; padding: 0 }
.terms > * { margin: 0 }
.empty { grid-column: 1 / -1 }

.group {
  --glyph-size: 4.5rem;
  display: flex;
  align-items: center;
  justify-content: start;
  gap: 0.8rem;
  padding: 0.6rem 0.8rem;
  border: 1px solid var(--border);
  border-radius: var(--radius);
  background: var(--card);
  text-align: start;
  white-space: normal;
  overflow-wrap: anywhere;
}

.group:hover { border-color: var(--primary) }
.group :global(svg) { border-radius: 8px; background: var(--stage) }
.about { display: grid }
.about small { color: var(--muted-foreground) }
