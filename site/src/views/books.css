.spread {
  display: grid;
  grid-template-columns: minmax(15rem, 1fr) minmax(0, 2.4fr);
  gap: 1.4rem;
  margin-top: 1rem;
}

@media (width < 50rem) {
  .spread { grid-template-columns: minmax(0, 1fr) }
}
