aside {
  display: grid;
  grid-template-columns: repeat(auto-fit, minmax(min(100%, 15rem), 1fr));
  align-content: start;
  gap: 1.2rem 2rem;
}

fieldset {
  display: grid;
  align-content: start;
  gap: 0.6rem;
  min-width: 0;
  margin: 0;
  padding: 0;
  border: 0;
}

legend { margin-bottom: 0.55rem; padding: 0 }
label { font-weight: 400 }

.route { display: flex; align-items: start; gap: 0.55rem }
.route input { flex: none; margin-top: 0.15rem }
.route small { display: block; color: var(--muted-foreground); font-size: 0.8rem }
.route:has(:checked) { font-weight: 600 }
.route:has(:checked) small { font-weight: 400 }

.switch { display: flex; align-items: center; justify-content: space-between; gap: 0.5rem }
.route + .switch { margin-top: 0.25rem }
.lone-expert { margin-top: -0.4rem; color: var(--muted-foreground); font-size: 0.8rem }

.slider { display: grid; grid-template-columns: 1fr auto; gap: 0.1rem 0.5rem }
.slider span { grid-area: 1 / 1 }
.slider output { grid-area: 1 / 2; font-weight: 600; font-variant-numeric: tabular-nums }
.slider input { grid-column: 1 / -1; width: 100% }
