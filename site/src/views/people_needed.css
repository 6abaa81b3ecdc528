.people-needed { display: grid; grid-template-columns: minmax(0, 1fr); gap: 0.4rem; margin-top: 1.5rem }
h3 { font-size: 1.1rem }
.shortfall { font-weight: 600 }
