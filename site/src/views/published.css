details { margin-bottom: 0.75rem; padding: 0; border: 0 }
summary { justify-content: start; padding: 0; color: var(--muted-foreground); font-weight: 400 }
.variants { columns: 15rem; margin: 0.5rem 0 0; padding: 0; list-style: none }
.variants li { margin: 0 }

.people {
  display: inline;
  color: inherit;
  font-weight: 400;
  text-align: start;
  text-decoration-color: var(--rule);
  white-space: normal;
}

.badge { margin-inline-start: 0.4rem }
