.coverage { display: grid; grid-template-columns: repeat(auto-fit, minmax(10rem, 1fr)); gap: 0.7rem; margin: 0 }
.coverage div { display: block; padding: 0.7rem 0.9rem; border: 1px solid var(--border); border-radius: var(--radius); background: var(--card) }
.coverage dt { font-weight: 600; color: var(--muted-foreground) }
.coverage dd { margin: 0; font-size: 0.85rem }
.coverage .size { font: 700 1.5rem var(--font-heading) }

.required { min-width: 1.2rem; font-size: 1.2rem; font-weight: 700; text-align: center }

.add { display: flex; flex-flow: row wrap; align-items: end; gap: 0.6rem; max-width: none }
.add > * { align-self: end; margin: 0 }
.add label { flex: 0 1 14rem }
