.notice {
  display: flex;
  flex-wrap: wrap;
  align-items: center;
  gap: 0.5rem;
  padding-block: 0.45rem;
  border-color: light-dark(#dcc489, #5a4a28);
  background: light-dark(#fbf0cf, #302916);
}

.notice p { flex: 1 1 22rem }
b { margin-inline-end: 0.2rem; font: 600 1.1rem var(--font-heading) }

.ending { padding-block: 0.9rem }
.ending b { display: block; font-size: 1.5rem }
.is-won { border-color: var(--published); background: var(--success-soft) }
