.term-dialog { width: min(34rem, 100vw - 1rem); overflow-wrap: anywhere }
.field { display: grid; gap: 0.3rem }

/* The suggestions end 5rem short of the input's right edge, so they miss Done however far down they
   reach. If chips have left the input narrow, they move left to keep 8rem. */
.field :global(.floating-panel) { translate: min(0px, var(--anchor-width) - 13rem) }
.field :global([role="listbox"]) { width: max(8rem, var(--anchor-width) - 5rem); min-width: 0 }
.field :global([role="option"]) { height: auto; white-space: normal }

.drawings { --glyph-size: 100%; display: grid; grid-template-columns: repeat(auto-fill, minmax(3.4rem, 1fr)); gap: 0.35rem }
.drawings button { aspect-ratio: 1; padding: 0; border: 2px solid transparent; border-radius: 8px; background: var(--stage) }
.drawings [aria-pressed="true"] { border-color: var(--mark) }
