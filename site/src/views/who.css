.who { display: flex; align-items: center; gap: 0.5rem; min-width: 0; margin: 0; font-weight: 400 }
.who span { color: var(--muted-foreground); white-space: nowrap }
.who select { width: auto; min-width: 0; max-width: 13rem; font-weight: 600; text-overflow: ellipsis }
