.modal { width: 58rem; max-width: calc(100vw - 1rem); background: var(--panel) }
.narrow { width: 37rem }
.content { display: grid; grid-template-columns: minmax(0, 1fr); gap: 0.9rem }
header { display: flex; align-items: center; justify-content: space-between; gap: 1rem }
h2 { font-size: 1.4rem }
