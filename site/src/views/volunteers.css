.lead { max-width: 52rem; margin-bottom: 0.5rem }
.roster :global(td) { padding-block: 0.25rem }
.roster :global(:is(td, th)) { padding-inline: 0.4rem }

/* On a card, the figures are side by side, each under its label. In a table this does nothing. */
.roster :global(td.numeric) { flex: 0 1 auto; white-space: nowrap }

.roster :global(td.numeric)::before {
  position: static;
  float: none;
  width: auto;
  margin: 0;
  font-size: 0.78rem;
}

.person { display: flex; align-items: center; gap: 0.6rem; white-space: normal }
.badge + .badge { margin-inline-start: 0.3rem }
.person b { display: inline-block; margin-inline-end: 0.4rem; font-weight: 600 }

.person small {
  display: block;
  color: var(--muted-foreground);
  font-size: 0.78rem;
  font-weight: 400;
}

.is-recalled b { color: var(--muted-foreground); text-decoration: line-through }
.temperament { margin-inline-start: 0.3rem; color: var(--primary-text); font-weight: 400 }

.misses { display: inline-grid; gap: 0.1rem }

.meter {
  display: flex;
  min-width: 4.5rem;
  height: 5px;
  overflow: hidden;
  border-radius: 3px;
  background: var(--rule);
}

.meter span { background: var(--wrong) }

.actions { display: flex; flex-wrap: wrap; justify-content: end; gap: 0.1rem 0.3rem }
.plant { min-width: 6.5rem }

@media (width < 44rem) {
  .roster :global(tbody tr) { gap: 0 0.6rem; padding-block: 0.5rem }
  .roster :global(td) { padding: 0.1rem 0 }
  .roster :global(td:first-child) { flex-basis: 100% }
  .roster :global(td:last-child) { flex-basis: 100%; order: 1; padding-top: 0.3rem }
  .meter { min-width: 3.5rem }
  .actions { justify-content: start }
  .actions button { min-width: 0; padding-inline: 0.3rem }
}
