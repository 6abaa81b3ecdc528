.lead { margin-bottom: 0.75rem }
.lead strong { color: var(--foreground) }

.plans {
  display: grid;
  grid-template-columns: repeat(auto-fit, minmax(min(100%, 30rem), 1fr));
  gap: 1.5rem;
}

.letter { display: inline-block; width: 1.4rem }
.odds { display: block }
