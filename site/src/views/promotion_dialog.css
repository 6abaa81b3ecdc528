footer { display: flex; flex-wrap: wrap; justify-content: end; gap: 0.5rem }
