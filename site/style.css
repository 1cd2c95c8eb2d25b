@import "stet/look";

@palette { color: #0f6b73; gray: warm }

:root {
  --radius: 10px;
  --font-heading: "Iowan Old Style", "Palatino Linotype", Palatino, Georgia, "Liberation Serif", serif;

  /* The color of a sketch's marks, the backdrop behind one, and a card's shadow. */
  --mark: light-dark(#d6336c, #ff7aa8);
  --stage: light-dark(#e4f2f0, #22383b);
  --lift: 0 1px 2px #0002, 0 0 0 1px var(--border);
}

.screen { display: grid; grid-template-columns: minmax(0, 1fr); gap: 1.1rem; width: 100%; max-width: 88rem; margin: 0 auto; padding: 1.4rem clamp(0.8rem, 2.5vw, 2rem) 3rem; align-content: start }

h1, h2, h3 { font-family: var(--font-heading) }
