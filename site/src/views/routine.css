.routine {
  display: grid;
  grid-template-columns: minmax(0, 1fr);
  gap: 0.5rem;
  margin-top: 1rem;
  outline: none;
}

header {
  display: flex;
  flex-wrap: wrap;
  gap: 0 1rem;
  align-items: baseline;
  justify-content: space-between;
}

.go {
  border: 1px solid var(--lamp);
  background: var(--lamp-faint);
  color: var(--lamp);
  font-weight: 700;
}

.linked {
  margin: 0;
  padding: 0;
  list-style: none;
}

.act {
  display: grid;
  flex: 1;
  grid-template-columns: minmax(0, 1fr) auto;
  gap: 0.25rem 0;
  align-items: center;
  min-width: 0;
  padding-block: 0 0.35rem;
}

.act > :global(:nth-child(n + 3)) {
  grid-column: 1 / -1;
}

h3 {
  margin: 0;
  color: var(--mood-color);
  font: 700 1.1rem var(--font-heading);
  overflow-wrap: anywhere;
}

.details,
.loops {
  display: flex;
  flex-wrap: wrap;
  gap: 3px;
  align-items: center;
  justify-content: space-between;
}

.loops small {
  margin-right: 0.25rem;
}

.loops button {
  width: 2rem;
  padding-inline: 0;
  border-radius: 6px;
}

.loops button[aria-pressed="true"] {
  background: var(--mood-color);
  color: var(--on-lamp);
  font-weight: 700;
}
