.sketch {
  flex: 0 1 8rem;
  min-width: 0;
  fill: var(--sketch-color, var(--muted-foreground));
}

.changed {
  fill: var(--lamp);
}
