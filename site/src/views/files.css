.choices { display: grid; gap: 0.4rem }
.choices p { margin: 0 0 0.3rem; font-size: 0.85rem; color: var(--muted-foreground) }
.choices :global(button) { justify-content: start }

.notice { display: block; margin: 0 }
.notice button { height: auto; min-height: 0; margin-inline-start: 0.4rem; padding: 0; font-size: inherit }
.example { padding: 0.4rem var(--gutter); background: var(--selected); font-size: 0.85rem }

@media print {
  .notice button { display: none }
}
