.lead { max-width: 52rem; margin-bottom: 0.5rem }
.roster :global(td) { padding-block: 0.25rem }
.roster :global(:is(td, th)) { padding-inline: 0.4rem }

.joining { display: flex; flex-wrap: wrap; align-items: center; gap: 0.4rem 1.2rem; margin-bottom: 0.5rem }
.joining small { margin-inline-start: 0.4rem }

.person { display: flex; align-items: center; gap: 0.6rem; white-space: normal }
.badge + .badge { margin-inline-start: 0.3rem }
.person b { display: inline-block; margin-inline-end: 0.4rem; font-weight: 600 }

.person small {
  display: block;
  color: var(--muted-foreground);
  font-size: 0.78rem;
  font-weight: 400;
}

.is-recalled b { color: var(--muted-foreground); text-decoration: line-through }
.temperament { margin-inline-start: 0.3rem; color: var(--primary-text); font-weight: 400 }

.misses { display: inline-grid; justify-items: end; gap: 0.1rem }

.meter {
  display: flex;
  width: 4.5rem;
  height: 5px;
  overflow: hidden;
  border-radius: 3px;
  background: var(--rule);
}

.meter span { background: var(--wrong) }

.actions { display: flex; flex-wrap: wrap; justify-content: end; gap: 0.1rem 0.3rem }
.plant { min-width: 6.5rem }

@media (width < 32rem) {
  .actions { flex-direction: column; align-items: end }
}
