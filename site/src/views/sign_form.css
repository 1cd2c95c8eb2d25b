form { display: grid; grid-template-columns: minmax(0, 3fr) minmax(0, 2fr); gap: 1rem 1.5rem; max-width: none; overflow-wrap: anywhere }

.fields { display: grid; grid-template-columns: repeat(2, minmax(0, 1fr)); align-content: start; align-items: end; gap: 0.9rem }
.fields > * { margin: 0 }
fieldset { display: flex; flex-flow: row wrap; gap: 0.4rem 1rem }
fieldset, .users, footer { grid-column: 1 / -1 }

aside { display: grid; align-content: start; gap: 0.7rem }
aside :global(p) { margin: 0; font-size: 0.85rem }
.picture { --plays: running; padding-top: 0.6rem; border-radius: var(--radius); background: var(--stage) }

footer { display: flex; flex-wrap: wrap; align-items: center; justify-content: end; gap: 0.5rem }
footer p { flex: 1 1 16rem; margin: 0 }

@media (max-width: 44rem) {
  form { grid-template-columns: minmax(0, 1fr) }
}
