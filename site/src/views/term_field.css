.field { display: grid; grid-template-columns: minmax(0, 1fr) }
.field label { margin-bottom: 0.35rem }
.field :global(input) { width: 100% }
.field :global(input[readonly]) { border-style: dashed; background: var(--muted); color: var(--muted-foreground) }
.term { display: flex; align-items: center; gap: 0.6rem }
.term small { color: var(--muted-foreground) }
