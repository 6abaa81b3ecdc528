main { padding-top: 0.3rem }

.bar {
  display: flex;
  flex-wrap: wrap;
  align-items: center;
  gap: 0.5rem 1rem;
  margin-bottom: 0.75rem;
}

.bar :global([role="tablist"]) { flex: 1 1 auto; margin: 0 }
main :global([role="tabpanel"]) { margin: 0; padding: 0 }
.truth { display: flex; align-items: center; gap: 0.5rem; font-weight: 400 }

@media (width < 32rem) {
  .bar :global([role="tablist"]) { gap: 0.9rem }
  .doubts { display: none }
}
