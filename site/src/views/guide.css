.guide {
  display: grid;
  grid-column: 1 / -1;
  grid-template-columns: repeat(auto-fit, minmax(15rem, 1fr));
  gap: 1.5rem 2.5rem;
  margin-top: 1.5rem;
  padding-top: 1.5rem;
  border-top: 1px solid var(--border);
}

p {
  margin-top: 0.5rem;
  color: var(--muted-foreground);
}

.guide :global(dl) {
  margin-top: 0.5rem;
  color: var(--muted-foreground);
}
