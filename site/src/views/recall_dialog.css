.effects { display: grid; grid-template-columns: repeat(3, 1fr); gap: 0.6rem; margin: 0 }

.effects div {
  display: grid;
  align-content: space-between;
  padding: 0.5rem 0.75rem;
  border: 1px solid var(--rule);
  border-radius: 6px;
}

dt { color: var(--muted-foreground); font-weight: 400 }
dd { margin: 0; font: 600 1.6rem/1.2 var(--font-heading) }

.forecasts { display: grid; gap: 0.2rem }

figure { margin: -0.3rem 0 0 }
.paper { padding: 0.15rem 0.5rem; border-radius: 4px }
figcaption { margin-top: 0.2rem; color: var(--muted-foreground) }
.slip b { color: var(--destructive) }

footer { display: flex; flex-wrap: wrap; justify-content: end; gap: 0.5rem }
