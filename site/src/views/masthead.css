header {
  display: flex;
  flex-wrap: wrap;
  align-items: center;
  gap: 0.6rem 1.25rem;
}

hgroup { margin-inline-end: auto }
h1 { font-size: 1.55rem; line-height: 1.15 }
hgroup p { color: var(--muted-foreground); font-size: 0.85rem }

.clock { display: flex; flex-wrap: wrap; align-items: center; gap: 0.5rem }
.today { margin-inline-end: 0.5rem; font: 600 1.25rem var(--font-heading); white-space: nowrap }
.run { min-width: 5.75rem }
