.passages {
  display: flex;
  flex-wrap: var(--passages-wrap, wrap);
  gap: 0.2rem 0.6rem;
}

.passage {
  display: flex;
  align-items: baseline;
  border: 1px solid transparent;
  border-radius: 6px;
  white-space: nowrap;
}

.digits {
  font-size: var(--digit-size, 1.1rem);
  font-variant-numeric: tabular-nums;
  font-weight: 700;

  span {
    padding-inline: 0.1em;
    border-radius: 5px;
  }
}

.bridge {
  gap: 0.3rem;
  padding-inline: 0.45rem 0.2rem;
  border: 1px dashed var(--muted-foreground);
  color: var(--muted-foreground);
  font-style: italic;
}

[aria-current="true"] {
  background: var(--mood-color);
  color: var(--on-lamp);
}
