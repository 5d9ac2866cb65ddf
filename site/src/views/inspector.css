.inspector {
  display: grid;
  gap: 0.25rem;
  align-content: center;
  min-height: 5rem;
  padding: 0.4rem 1rem 0.6rem;
  border-top: 1px solid var(--border);
  outline: none;
}

.heading {
  display: flex;
  gap: 0.5rem;
  align-items: center;
  justify-content: space-between;
}

.story {
  flex: 1;
}

.keys {
  display: grid;
  grid-template-columns: repeat(auto-fit, minmax(2.4rem, 1fr));
  gap: 3px;
}

.keys button {
  padding-inline: 0;
  border-radius: 3px 3px 7px 7px;
}

.keys button:enabled {
  background: #ece4d6;
  color: var(--on-lamp);
}

.keys button[aria-pressed="true"] {
  background: var(--lamp);
  font-weight: 700;
  box-shadow: 0 0 0 2px var(--card), 0 0 0 3px var(--lamp);
}

@media (max-width: 40rem) {
  .inspector {
    padding-inline: 0;
    border-bottom: 1px solid var(--border);
  }

  /* The buttons get a row of their own, and room for a finger. */
  .heading {
    flex-wrap: wrap;
  }

  .story {
    flex-basis: 100%;
  }

  .heading button {
    min-height: 2.75rem;
  }
}
