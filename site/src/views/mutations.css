.mutations {
  display: grid;
  gap: 0.35rem;
  outline: none;
}

.offer {
  display: flex;
  gap: 0.5rem;
  align-items: center;
  justify-content: space-between;
  padding: 0.4rem 0.7rem;
  border: 1px solid var(--border);
  border-radius: 8px;
  background: var(--card);
  text-align: start;
}

.offer:hover {
  border-color: var(--lamp);
}

.offer small {
  display: block;
  font-size: 0.75rem;
}

.numbers {
  font-size: 1.1rem;
  font-variant-numeric: tabular-nums;
  letter-spacing: 0.1em;
  white-space: nowrap;
}

.numbers .changed {
  color: var(--lamp);
  font-weight: 700;
  text-decoration: underline;
  text-underline-offset: 0.2em;
}

.nothing {
  padding: 1rem;
  border: 1px dashed var(--border);
  border-radius: 8px;
}
