.plot {
  position: relative;
  min-height: 21rem;
  margin: 0.6rem 1.5rem 1.6rem 2rem;
  border: solid var(--input);
  border-width: 0 0 1px 1px;
}

.plot > * { position: absolute }
span { color: var(--muted-foreground); font-size: 0.78rem; white-space: nowrap }

.target {
  bottom: 0;
  left: 0;
  padding: 0.3rem 0.5rem;
  border: dashed var(--published);
  border-width: 1px 1px 0 0;
  background: color-mix(in srgb, var(--published) 13%, transparent);
  color: var(--published);
  font-weight: 600;
}

.level { right: calc(100% + 0.4rem); translate: 0 50% }
.axis-name { top: -0.55rem; left: 0.5rem }
.date { top: calc(100% + 0.3rem); translate: -50% }
.date.first { left: 0; translate: none }

.dot {
  width: 1.6rem;
  border: 1.5px solid var(--foreground);
  border-radius: 50%;
  background: var(--panel);
  font-size: 0.8rem;
  line-height: calc(1.6rem - 3px);
  text-align: center;
  opacity: 0.92;
  translate: -50% 50%;
}

.dot.is-current {
  border-color: var(--primary);
  background: var(--primary);
  color: var(--primary-foreground);
}
