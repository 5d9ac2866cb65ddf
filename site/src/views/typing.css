.typing {
  display: grid;
  gap: 0.5rem;
  margin-top: 1rem;
}

form {
  display: grid;
  grid-template-columns: minmax(0, 1fr) auto;
  gap: 0.4rem;
}

.classics {
  --gap: 0.25rem;
}

.classics button {
  color: var(--lamp);
}
