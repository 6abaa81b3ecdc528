@import "stet/look";

/* Falu red, as on a Swedish barn, with paper and iron-gall ink. */
@palette { color: #8f2d1f; gray: warm }

:root {
  --font-size: 14px;
  --font-heading: "Iowan Old Style", "Palatino Linotype", Palatino, Georgia, "Liberation Serif", serif;
  --radius: 6px;
  --desk: light-dark(#f3eee3, #191614);
  --panel: light-dark(#fffdf8, #231f1c);
  --rule: light-dark(#e2d9c6, #3a342e);
  --published: light-dark(#3f7d5c, #6cb38c);
  --wrong: light-dark(#c62a1c, #ff7a68);
}

body { background: var(--desk) }

p { margin: 0 }

h1, h2, h3 { margin: 0; font-family: var(--font-heading); font-weight: 600; letter-spacing: 0 }

.panel {
  min-width: 0;
  padding: 0.9rem 1.1rem;
  border: 1px solid var(--rule);
  border-radius: 10px;
  background: var(--panel);
}

.eyebrow {
  color: var(--muted-foreground);
  font: 600 0.72rem/1.4 var(--font-sans);
  letter-spacing: 0.07em;
  text-transform: uppercase;
}
