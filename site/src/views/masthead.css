header {
  display: flex;
  flex-wrap: wrap;
  align-items: center;
  gap: 0.6rem 1.25rem;
}

hgroup { margin-inline-end: auto }
h1 { font-size: 1.55rem; line-height: 1.15 }
hgroup p { color: var(--muted-foreground); font-size: 0.85rem }

.clock { display: flex; flex-wrap: wrap; align-items: center; gap: 0.5rem }
.today { margin-inline-end: 0.5rem; font: 600 1.25rem var(--font-heading); white-space: nowrap }
.run { min-width: 5.75rem }

/* The clock stays within reach, however far down a list someone has scrolled. */
@media (width >= 68rem) {
  header {
    position: sticky;
    top: 0;
    z-index: 5;
    margin: -0.5rem;
    padding: 0.5rem;
    background: var(--desk);
  }
}

@media (width < 32rem) {
  .clock { width: 100%; justify-content: space-between; gap: 0.3rem }
  .clock > button { padding-inline: 0.5rem }
  .today { width: 100% }
  .run { min-width: 5rem }
}
