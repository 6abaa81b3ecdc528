@import "stet/look";

/* Falu red, as on a Swedish barn, with paper and iron-gall ink. */
@palette { color: #8f2d1f; gray: warm }

:root {
  --font-size: 14px;
  --font-heading: "Iowan Old Style", "Palatino Linotype", Palatino, Georgia, "Liberation Serif", serif;
  --radius: 6px;
  --desk: light-dark(#f3eee3, #191614);
  --panel: light-dark(#fffdf8, #231f1c);
  --background: var(--panel);
  --card: var(--panel);
  --button: light-dark(#ebe3d1, #35302a);
  --secondary: var(--button);
  --edge: light-dark(#7d7468, #8c8377);
  --input: var(--edge);
  --rule: light-dark(#e2d9c6, #3a342e);
  --published: light-dark(#3f7d5c, #6cb38c);
  --wrong: light-dark(#c62a1c, #ff7a68);
}

/* Without an anchor, a notice that appears doesn't push the clock off the top of the window. */
html, body { background: var(--desk); overflow-anchor: none }

html { scroll-padding-top: 4.5rem }

p { margin: 0 }

h1, h2, h3 { margin: 0; font-family: var(--font-heading); font-weight: 600; letter-spacing: 0 }

.panel {
  min-width: 0;
  padding: 0.9rem 1.1rem;
  border: 1px solid var(--rule);
  border-radius: 10px;
  background: var(--panel);
}

.eyebrow {
  color: var(--muted-foreground);
  font: 600 0.72rem/1.4 var(--font-sans);
  letter-spacing: 0.07em;
  text-transform: uppercase;
}

/* Each stage of an entry has one color, wherever it's shown. */
.stage-unread { --stage: light-dark(#e4dcca, #3d3731) }
.stage-read_once { --stage: light-dark(#b3a68a, #7d725f) }
.stage-with_readers { --stage: light-dark(#e5a722, #e8b443) }
.stage-with_experts { --stage: light-dark(#9657b5, #bd8adb) }
.stage-agreed { --stage: light-dark(#7cb293, #4f9470) }
.stage-ruled { --stage: light-dark(#2c5d8f, #6fa6de) }
.stage-stranded { --stage: var(--foreground) }

/* The books' paper is the same in the light and in the dark. */
.paper {
  --ink: #33200f;
  --stains: none;
  background: var(--stains), linear-gradient(90deg, #7a532238, transparent 3.5%), radial-gradient(ellipse at 55% 45%, #f7ecd2 50%, #e8d4a8);
}

.paper-worn {
  --ink: #573a1e;
  --stains: radial-gradient(ellipse 30% 35% at 100% 100%, #8a622d45, transparent);
}

.paper-damp {
  --ink: #6b4a28;
  --stains:
    radial-gradient(ellipse 48% 62% at 88% 4%, #a87b3a22 88%, #8a5a2250 97%, transparent 100%),
    radial-gradient(ellipse 34% 42% at 16% 100%, #a87b3a26 84%, #8a5a2248 96%, transparent 100%);
}
