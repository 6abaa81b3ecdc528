.written { display: block; width: 100%; overflow: visible }
.title { display: block; height: 2.9rem }

.ink {
  fill: none;
  stroke: var(--ink);
  stroke-width: 1.35;
  stroke-linecap: round;
  stroke-linejoin: round;
}

.ink.smudged { stroke-width: 1.9; opacity: 0.55; filter: blur(0.7px) }
.ruling { stroke: #9c4a35; opacity: 0.35 }

.blot { fill: var(--ink); opacity: 0.75; filter: blur(0.6px) }
.halo { fill: #7a5322; opacity: 0.4; filter: blur(4px) }
