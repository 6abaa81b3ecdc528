.gauges {
  display: grid;
  grid-template-columns: repeat(auto-fit, minmax(min(100%, 27rem), 1fr));
  gap: 0.9rem;
}

.gauge { display: flex; gap: 1rem }
.reading { display: grid; flex: 0 0 14.5rem; min-height: 8rem; align-content: start; gap: 0.1rem }
.figure { font: 600 2.1rem/1.15 var(--font-heading) }
.detail { color: var(--muted-foreground) }
.lost { font-size: 0.85rem }
.stale { opacity: 0.45; transition: opacity 0.2s }
.shift { color: var(--wrong); font-size: 0.85rem; font-weight: 600; white-space: nowrap }
.shift.is-better { color: var(--published) }
#finish { --series: var(--published) }
#errors { --series: var(--wrong) }

@media (width < 32rem) {
  .gauge { display: grid; gap: 0.3rem }
  .reading { min-height: 0 }
}
