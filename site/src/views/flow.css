.flow-chart { display: flex; align-items: center; gap: 0.4rem; color: var(--muted-foreground) }

section {
  display: grid;
  flex: 1;
  align-self: stretch;
  grid-auto-columns: 1fr;
  grid-auto-flow: column;
  grid-template-rows: auto 1fr;
  gap: 0.2rem 0.35rem;
}

h3 { grid-column: 1 / span 2 }

.count {
  padding: 0.3rem 0.6rem 0.35rem;
  border-inline-start: 5px solid var(--stage);
  border-radius: 4px;
  background: color-mix(in srgb, var(--stage) 13%, transparent);
  color: var(--foreground);
  font-size: 0.82rem;
  line-height: 1.25;
}

b { display: block; font: 600 1.3rem/1.15 var(--font-heading); font-variant-numeric: tabular-nums }

@media (width < 50rem) {
  .flow-chart { display: grid; gap: 0.6rem }
  .flow-chart > :global(svg) { display: none }
}
