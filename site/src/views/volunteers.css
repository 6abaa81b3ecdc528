.lead { max-width: 52rem; margin-bottom: 0.5rem }
.roster :global(td) { padding-block: 0.25rem }

.person { display: flex; align-items: center; gap: 0.6rem }
.person b { margin-inline-end: 0.4rem; font-weight: 600 }
.person small { display: block; color: var(--muted-foreground); font-size: 0.78rem; font-weight: 400 }
.is-recalled b { color: var(--muted-foreground); text-decoration: line-through }
.temperament { margin-inline-start: 0.3rem; color: var(--primary-text); font-weight: 400 }

.misses { display: inline-flex; align-items: center; gap: 0.5rem }
.meter { display: flex; width: 3.5rem; height: 6px; overflow: hidden; border-radius: 3px; background: var(--rule) }
.meter span { background: var(--wrong) }

.actions { display: flex; justify-content: end; gap: 0.3rem }
.plant { min-width: 7.5rem }
