.notice { display: flex; flex-wrap: wrap; align-items: center; gap: 0.5rem; padding-block: 0.45rem; border-color: color-mix(in srgb, var(--primary) 35%, var(--rule)); background: var(--selected) }
.notice p { flex: 1 1 22rem }
b { margin-inline-end: 0.2rem; font: 600 1.1rem var(--font-heading) }

.ending { padding-block: 0.9rem }
.ending b { display: block; font-size: 1.5rem }
.is-won { border-color: var(--published); background: var(--success-soft) }
