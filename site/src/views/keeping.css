.keeping {
  display: grid;
  grid-template-columns: repeat(4, minmax(0, 1fr));
  gap: 0.35rem;
}

.keep {
  grid-column: 1 / -1;
}
