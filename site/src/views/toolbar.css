.toolbar {
  --gap: 0.4rem;
}

/* These two change their words, and mustn't move their neighbors when they do. */
button:nth-child(1) {
  width: 9.2rem;
}

button:nth-child(2) {
  width: 5.6rem;
}

.primary {
  background: var(--lamp);
  color: var(--on-lamp);
}
