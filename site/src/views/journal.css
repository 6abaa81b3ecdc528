section {
  display: grid;
  grid-template-columns: minmax(5.5rem, 9rem) 1fr;
  gap: 0.75rem;
  padding: 0.55rem 0;
}

section + section { border-top: 1px solid var(--rule) }
h3 { font-size: 1rem }
ul { margin: 0; padding: 0; list-style: none }
li { margin: 0 0 0.2rem; color: var(--muted-foreground) }
.is-notable { color: var(--foreground); font-weight: 600 }
.link { margin-inline-start: 0.4rem }
