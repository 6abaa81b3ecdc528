.paper { padding: 0.6rem 0.5rem; border-radius: 4px; box-shadow: 0 1px 3px #0004 }

.verdict {
  padding: 0.5rem 0.75rem;
  border-inline-start: 5px solid var(--stage);
  border-radius: 4px;
  background: color-mix(in srgb, var(--stage) 13%, transparent);
}

strong { color: var(--wrong) }
footer { display: flex; flex-wrap: wrap; justify-content: end; gap: 0.5rem }
