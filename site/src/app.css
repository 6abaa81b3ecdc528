.console {
  display: grid;
  grid-template-columns: minmax(0, 1fr);
  gap: 0.9rem;
  max-width: 96rem;
  margin: 0 auto;
  padding: 0.9rem 1.25rem 2rem;
}

.desk {
  display: grid;
  grid-template-columns: 19.5rem minmax(0, 1fr);
  align-items: start;
  gap: 0.9rem;
}

@media (width < 68rem) {
  .desk { grid-template-columns: minmax(0, 1fr) }
}

@media (width < 50rem) {
  .console { padding-inline: 0.6rem }
}
