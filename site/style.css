@import "stet/look";

@palette { color: #0f6b73; gray: warm }

:root {
  --radius: 10px;
  --font-heading: "Iowan Old Style", "Palatino Linotype", Palatino, Georgia, "Liberation Serif", serif;

  /* The color of a sketch's marks, and the backdrop behind one. */
  --mark: light-dark(#d6336c, #ff7aa8);
  --stage: light-dark(#e4f2f0, #22383b);
  --gutter: max(clamp(0.8rem, 2.5vw, 2rem), 50vw - 42rem);
}

.shell > header { padding-inline: var(--gutter) }

.screen {
  display: grid;
  grid-template-columns: minmax(0, 1fr);
  align-content: start;
  gap: 1.1rem;
  padding: 1.4rem var(--gutter) 3rem;
}

h1, h2, h3 { font-family: var(--font-heading) }

.heading { display: flex; flex-wrap: wrap; align-items: center; justify-content: space-between; gap: 0.6rem 1.5rem }
.heading h1 { margin: 0; font-size: clamp(1.4rem, 4vw, 1.9rem) }
.heading p { max-width: 52rem; margin: 0.2rem 0 0; color: var(--muted-foreground) }

.filters input { flex: 0 1 18rem; width: auto }
.filters select { width: auto }

/* A card's sheet is on the right, where toasts would cover its buttons. */
.toasts { --toasts-inset: auto auto 1rem 1rem }

.plain-list { display: grid; gap: 0.6rem; margin: 0; padding: 0; list-style: none }

.shell > main { display: block; width: 100%; max-width: none; padding: 0 }

/* On a desktop, the look would show Compare's count as a plain gray number. */
.shell nav .badge { border-radius: 1rem; background: var(--destructive-fill); color: var(--destructive-foreground); font-weight: 700 }

.brand { white-space: nowrap }
.tools { flex-wrap: nowrap; min-width: 0 }

/* The top bar gives up its words, a few at a time, to stay on one line. */
@media (max-width: 74rem) {
  .brand > span { display: none }
}

@media (max-width: 64rem) {
  .tools .who > span { position: absolute; clip-path: inset(50%) }
  .tools .who select { max-width: 10.5rem }
}

@media (48rem < width <= 64rem) {
  .shell nav svg { display: none }
}

@media print {
  .tools { display: none }
}

/* On a phone, a tab that's scrolled out of sight would never be found. */
[role="tablist"] { flex-wrap: wrap; row-gap: 0 }
