.card-sheet { width: min(40rem, 100vw); max-width: 100vw; overflow-wrap: anywhere }

.title { display: flex; align-items: center; gap: 0.6rem; margin: 0 0 0.8rem }
.title h2 { display: flex; flex: 1; flex-wrap: wrap; align-items: baseline; gap: 0 0.6rem; margin: 0; font-size: 1.9rem }
.title small { font: 400 1rem var(--font-sans); color: var(--muted-foreground) }

.picture {
  --plays: running;
  display: grid;
  justify-items: center;
  margin: 0;
  padding-top: 0.8rem;
  border-radius: var(--radius);
  background: var(--stage);
}

.picture :global(svg) { max-width: 22rem }

.facts { display: grid; grid-template-columns: repeat(auto-fill, minmax(8rem, 1fr)); gap: 0.6rem 1rem; margin: 0.9rem 0 0 }
.facts div { display: block }
.facts dt { font-size: 0.75rem; font-weight: 400; color: var(--muted-foreground) }
.facts dd { margin: 0; font-weight: 600 }

.proposer-buttons { margin-top: 0.9rem }

section { display: grid; grid-template-columns: minmax(0, 1fr); gap: 0.8rem; margin-top: 1.1rem; padding-top: 1rem; border-top: 1px solid var(--border) }
h3 { margin: 0; font-size: 1.15rem }

.merged { display: flex; align-items: center; gap: 1rem }
.merged p { flex: 1; margin: 0 }
.merged small { display: block; color: var(--muted-foreground) }
