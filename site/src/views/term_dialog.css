.term-dialog { width: min(34rem, 100vw - 1rem); overflow-wrap: anywhere }
.field { display: grid; gap: 0.3rem }

.drawings { --glyph-size: 100%; display: grid; grid-template-columns: repeat(auto-fill, minmax(3.4rem, 1fr)); gap: 0.35rem }
.drawings button { aspect-ratio: 1; padding: 0; border: 2px solid transparent; border-radius: 8px; background: var(--stage) }
.drawings [aria-pressed="true"] { border-color: var(--mark) }
