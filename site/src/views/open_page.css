header { display: flex; align-items: center; gap: 0.2rem; margin-bottom: 0.35rem }
h3 { font-size: 1.1rem; white-space: nowrap }

header p {
  flex: 1;
  min-width: 0;
  margin-inline-start: 0.5rem;
  overflow: hidden;
  text-overflow: ellipsis;
  white-space: nowrap;
}

.scroller { overflow-x: auto; border-radius: 3px 8px 8px 3px; box-shadow: 0 1px 4px #0004 }
.paper { min-width: 34rem; padding: 0.5rem 0.6rem 0.9rem 0.7rem }
.paper > :global(.title) { margin: 0 auto }

.headings {
  position: relative;
  height: 1.3rem;
  margin-left: 1.7rem;
  border-bottom: 3px double #9c4a3580;
}

.headings span { position: absolute; color: #6a4a30; font: italic 0.82rem var(--font-heading) }

.entry {
  display: grid;
  grid-template-columns: 1.7rem minmax(0, 1fr);
  align-items: center;
  gap: 0;
  width: 100%;
  padding: 0;
  border-radius: 0;
  box-shadow: 0 1px #6a4a3022;
}

.entry:hover, .entry:focus-visible { background: #fff6 }
.entry.wrong { background: #d6281a26 }

.mark {
  width: 1.35rem;
  border-radius: 1rem;
  background: var(--stage);
  color: #241a10;
  font-size: 0.72rem;
  font-weight: 600;
  line-height: 1.35rem;
  text-align: center;
  transition: background 0.3s;
}

.stage-ruled .mark, .stage-with_experts .mark, .stage-stranded .mark { color: var(--panel) }
@media (prefers-color-scheme: dark) {
  .stage-unread .mark, .stage-read_once .mark { color: #fff }
}

.hint { margin-top: 0.5rem; color: var(--muted-foreground); font-size: 0.8rem }
