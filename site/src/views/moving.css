.steps { display: grid; grid-template-columns: repeat(4, minmax(0, 1fr)); gap: 0.3rem; margin: 0; padding: 0; list-style: none }

.steps li {
  display: grid;
  align-content: start;
  justify-items: start;
  gap: 0.3rem;
  margin: 0;
  padding-top: 0.3rem;
  border-top: 5px solid var(--accent);
  color: var(--muted-foreground);
  font-size: 0.85rem;
}

.steps .is-reached { border-color: var(--primary) }
.steps [aria-current] { color: var(--foreground); font-weight: 700 }
.steps button { height: auto; max-width: 100%; white-space: normal; overflow-wrap: normal }
.steps .link { padding: 0; text-align: start }
.advice { margin: 0; color: var(--muted-foreground) }
