form { display: grid; gap: 0.9rem }
fieldset { min-width: 0; margin: 0; padding: 0; border: 0 }
input { width: 100% }

.pair { display: grid; grid-template-columns: repeat(2, minmax(0, 1fr)); gap: 0.9rem }
.hint { margin-top: -0.5rem; font-size: 0.85rem }

footer { display: flex; flex-wrap: wrap; justify-content: end; gap: 0.5rem }
