.lanes {
  display: grid;
  grid-template-columns: repeat(4, minmax(13.5rem, 1fr));
  gap: clamp(0.5rem, 1.1vw, 1rem);
  overflow-x: auto;
}

.lane {
  display: flex;
  flex-direction: column;
  padding: 0.7rem;
  border-top: 4px solid var(--lane);
  border-radius: var(--radius);
  background: var(--secondary);
}

.lane-proposed { --lane: var(--warning-mark) }
.lane-confirmed { --lane: var(--success-mark) }
.lane-discussed { --lane: var(--mark) }
.lane-published { --lane: var(--primary) }

.lane h2 { display: flex; justify-content: space-between; margin: 0 0.2rem; font-size: 1.1rem }
.count { font: 600 0.9rem var(--font-sans); color: var(--muted-foreground) }
.hint { margin: 0 0.2rem 0.7rem; font-size: 0.8rem; color: var(--muted-foreground) }

.cards { display: flex; flex: 1; flex-direction: column; gap: 0.7rem; margin: 0; padding: 0; list-style: none }
.cards > :global(li) { position: relative; display: block; margin: 0; padding: 0; border-radius: var(--radius) }

/* This is the handle that extra/sortable gives each card. */
.cards > :global(li > button) { position: absolute; z-index: 1; inset: 0.2rem 0.2rem auto auto }

.nothing { margin: 1.5rem 0.2rem 0; color: var(--muted-foreground); text-align: center }
.filters [aria-pressed="true"] { background: var(--primary); color: var(--primary-foreground) }

@media (max-width: 34rem) {
  .lanes { grid-template-columns: repeat(4, 76vw) }
}
