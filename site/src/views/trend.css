.chart { position: relative; flex: 1; min-width: 0; min-height: 5.5rem; margin: 0.9rem 0 1rem }
svg { position: absolute; inset: 0; width: 100%; height: 100%; overflow: visible }
line, polyline { fill: none; stroke-linejoin: round; vector-effect: non-scaling-stroke }

.grid { stroke: var(--rule) }
.axis { stroke: var(--input) }
.goal { stroke: var(--muted-foreground); stroke-dasharray: 2 3 }
.recall { stroke: var(--wrong); opacity: 0.35 }
.past { stroke: var(--series); stroke-width: 2.25 }
.future { stroke: var(--series); stroke-width: 1.5; stroke-dasharray: 5 4 }
.spread { fill: var(--series); opacity: 0.14 }

span { position: absolute; color: var(--muted-foreground); font-size: 0.75rem; line-height: 1.3 }
.top { bottom: 100%; left: 0 }
.month, .year { top: 100%; padding-top: 0.15rem }
.level { right: 0 }
.level.is-low { translate: 0 -100% }
.date { bottom: 100%; white-space: nowrap; translate: -70% }

.now {
  width: 8px;
  height: 8px;
  border-radius: 50%;
  background: var(--series);
  translate: -50% -50%;
}
