.scatter { display: grid; grid-template-rows: auto 1fr auto }
.legend { display: flex; justify-content: space-between }

/* scatter.stet counts on this least size when it keeps the letters apart. */
.plot {
  position: relative;
  min-width: 14rem;
  min-height: 21rem;
  margin: 1.5rem 0.2rem 2.4rem 2.4rem;
  border: solid var(--input);
  border-width: 0 0 1px 1px;
}

.plot > * { position: absolute }
span, .aside { color: var(--muted-foreground); font-size: 0.78rem; line-height: 1.25 }
span { white-space: nowrap }
.aside { min-height: 1lh }

.target, .goal-key::before {
  border: 1px dashed var(--published);
  background: color-mix(in srgb, var(--published) 13%, transparent);
}

.target { bottom: 0; left: 0; border-width: 1px 1px 0 0 }
.goal-key { display: flex; align-items: center; gap: 0.35rem; color: var(--published); font-weight: 600 }
.goal-key::before { content: ""; width: 1.1rem; height: 0.8rem }

.level { right: calc(100% + 0.4rem); translate: 0 50% }
.deadline { bottom: calc(100% + 0.15rem) }
.date { top: 100%; padding-top: 0.45rem; text-align: center; translate: -50% }
.date small { display: block; font-size: inherit }

.date::before {
  content: "";
  position: absolute;
  top: 0;
  left: 50%;
  height: 0.35rem;
  border-left: 1px solid var(--input);
}

svg { inset: 0; width: 100%; height: 100%; overflow: visible }
line { vector-effect: non-scaling-stroke }
.due { stroke: var(--muted-foreground); stroke-dasharray: 2 3 }
.leader { stroke: var(--foreground) }
.point { stroke: var(--foreground); stroke-width: 5; stroke-linecap: round }

.dot {
  width: 1.6rem;
  border: 1.5px solid var(--foreground);
  border-radius: 50%;
  background: var(--panel);
  font-size: 0.8rem;
  line-height: calc(1.6rem - 3px);
  text-align: center;
  translate: -50% 50%;
}

.dot.is-current {
  border-color: var(--primary);
  background: var(--primary);
  color: var(--primary-foreground);
}
