.shelf { display: grid; align-content: start; gap: 0.5rem }

.pages {
  display: grid;
  grid-template-columns: repeat(10, minmax(0, 1fr));
  gap: 7px 4px;
  margin-top: 0.3rem;
}

.leaf {
  position: relative;
  display: grid;
  gap: 1px;
  min-width: 0;
  padding: 4px 3px;
  border: 1px solid var(--rule);
  border-radius: 3px;
  background: var(--panel);
  grid-template-columns: 1fr;
}

.leaf:hover { border-color: var(--input) }
.leaf[aria-pressed="true"] { outline: 2px solid var(--foreground); outline-offset: 0 }

.line { height: 3px; border-radius: 1px; background: var(--stage); transition: background 0.3s }
.line.wrong { margin-inline: -3px; background: var(--wrong) }

.holders { position: absolute; top: -5px; right: -2px; display: flex }

.holder {
  width: 9px;
  height: 9px;
  border: 1.5px solid var(--panel);
  border-radius: 50%;
  background: var(--foreground);
}

.key {
  display: flex;
  align-items: center;
  gap: 0.4rem;
  color: var(--muted-foreground);
  font-size: 0.8rem;
}

.key .line { width: 9px; margin: 0 }
