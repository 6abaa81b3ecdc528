.joining { display: flex; flex-wrap: wrap; align-items: center; gap: 0.4rem 1.2rem; margin-bottom: 0.5rem }
.joining small { margin-inline-start: 0.4rem }
