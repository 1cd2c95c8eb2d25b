.where { display: grid; grid-template-columns: minmax(6rem, 2fr) 3fr; gap: 1.2rem; align-items: center }

.standings { display: grid; gap: 0.7rem; margin: 0; padding: 0; list-style: none }
.standings li { display: grid; grid-template-columns: 1fr auto; margin: 0 }
.standings p { grid-column: 1 / -1; margin: 0; font-size: 0.85rem; color: var(--muted-foreground) }
.standings .need { color: var(--foreground) }

.answer {
  display: grid;
  gap: 0.6rem;
  padding: 0.8rem;
  border-radius: var(--radius);
  background: var(--selected);
}

.answer p { margin: 0 }
.answer [aria-pressed="true"] { background: var(--primary); color: var(--primary-foreground) }
.answer [aria-pressed="false"] { background: var(--card); box-shadow: inset 0 0 0 1px var(--input) }
