.score {
  overflow-x: auto;
  padding: 0.1rem 0.75rem 0;
}

.throws {
  display: grid;
  grid-auto-columns: minmax(0, 1fr);
  grid-auto-flow: column;
  margin: 0;
  padding: 0;
  list-style: none;
}

.throws li {
  display: grid;
  margin: 0;
  padding-inline: 2px;
}

.throws button {
  display: grid;
  place-items: center;
  min-width: 0;
  padding: 0;
}

.lock {
  height: 1.75rem;
  background: none;
  color: var(--muted-foreground);
}

.lock:hover,
.locked .lock {
  color: var(--lamp);
}

.throw {
  height: 2.4rem;
  border: 2px solid transparent;
  border-radius: 8px;
  background: var(--secondary);
  font-size: 1.35rem;
  font-weight: 700;
  transition: background-color 0.25s;
}

.silent .throw {
  color: var(--muted-foreground);
}

.throw.now {
  background: hsl(var(--hue) 45% 32%);
  color: white;
  transition: none;
}

.locked .throw {
  background: var(--lamp);
  color: var(--on-lamp);
}

.throw:hover {
  border-color: var(--muted-foreground);
}

.throw[aria-pressed="true"] {
  border-color: white;
}

.roll {
  position: relative;
  display: grid;
  place-items: center;
  height: 6.5rem;
}

.roll svg {
  position: absolute;
  width: 100%;
  height: 100%;
}

path {
  fill: none;
  stroke: var(--lamp);
  stroke-opacity: 0.2;
  vector-effect: non-scaling-stroke;
}

path.chosen {
  stroke: white;
  stroke-opacity: 1;
  stroke-width: 2;
}

.playhead {
  position: absolute;
  inset-block: 0;
  width: 1px;
  background: rgb(255 255 255 / 0.3);
}

.note {
  position: absolute;
  display: grid;
  place-items: center;
  width: 1.45rem;
  height: 1.45rem;
  border: 1px solid var(--lamp);
  border-radius: 50%;
  background: var(--card);
  color: var(--lamp);
  font-size: 0.7rem;
  font-weight: 700;
  white-space: nowrap;
  cursor: pointer;
  translate: -50% -50%;
  transition: left 0.35s, top 0.35s, scale 0.3s, background-color 0.3s;
}

.note.locked {
  background: var(--lamp);
  color: var(--on-lamp);
}

.note.chosen {
  outline: 2px solid white;
}

.note.now {
  background: white;
  color: var(--on-lamp);
  scale: 1.25;
  transition: left 0.35s, top 0.35s;
}

@media (prefers-reduced-motion: reduce) {
  .note,
  .note.now {
    transition: none;
  }
}
