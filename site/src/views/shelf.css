.shelf {
  display: grid;
  gap: 0.5rem;
  margin-top: 1rem;
  outline: none;
}

ul {
  display: grid;
  grid-template-columns: repeat(auto-fill, minmax(min(20rem, 100%), 1fr));
  gap: 0.6rem;
  margin: 0;
  padding: 0;
  list-style: none;
}

li {
  --sketch-color: var(--mood-color);

  display: grid;
  grid-template-columns: minmax(0, 1fr) auto;
  margin: 0;
  padding: 0.35rem;
  border: 1px solid var(--border);
  border-radius: var(--radius);
  background: linear-gradient(120deg, hsl(var(--hue) 60% 50% / 0.14), transparent 70%), var(--card);
}

li.current {
  border-color: var(--mood-color);
}

input {
  border-color: transparent;
  background: none;
  box-shadow: none;
  color: var(--mood-color);
  font: 700 1.1rem var(--font-heading);
}

input:hover {
  border-color: var(--border);
}

.perform {
  display: flex;
  grid-column: 1 / -1;
  gap: 0.7rem;
  align-items: center;
  padding: 0.4rem 0.6rem;
  border-radius: 8px;
  text-align: start;
}

.perform:hover {
  background: var(--secondary);
}

.perform span {
  display: grid;
  flex: 1;
  white-space: nowrap;
}

.add {
  grid-column: 1 / -1;
  justify-self: start;
}

strong {
  letter-spacing: 0.08em;
}
