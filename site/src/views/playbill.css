.playbill {
  --digit-size: 1.35rem;

  height: 12.6rem;
  padding: 0.6rem 1rem;
  overflow: auto;
  outline-offset: -2px;
}

ol {
  display: flex;
  flex-wrap: wrap;
  gap: 0.4rem 1.2rem;
  margin: 0;
  padding: 0;
  list-style: none;
}

li {
  min-width: 0;
  margin: 0;
}

strong {
  color: var(--mood-color);
  font: 700 1rem var(--font-heading);
  overflow-wrap: anywhere;
}

.caption {
  display: flex;
  flex-wrap: wrap;
  gap: 0.5rem;
  align-items: center;
  justify-content: space-between;
  padding: 0.5rem 1rem;
  border-top: 1px solid var(--border);
}

/* On a phone it's one line, on which an act's name stays in sight for as long as its throws do. */
@media (max-width: 40rem), (max-height: 30rem) {
  .playbill {
    --passages-wrap: nowrap;

    height: auto;
    padding: 0.25rem 0;
    background: var(--card);
  }

  ol {
    flex-wrap: nowrap;
    width: max-content;
    padding-inline: 0.75rem;
  }

  strong {
    position: sticky;
    left: 0.75rem;
    display: block;
    width: fit-content;
    max-width: 14rem;
    overflow: hidden;
    text-overflow: ellipsis;
    white-space: nowrap;
  }
}

/* There it stays under the stage, which style.css keeps in sight. */
@media (max-width: 40rem) and (min-height: 36rem) {
  .playbill {
    position: sticky;
    top: 56.25vw;
    z-index: 1;
    margin-inline: -0.75rem;
    border-bottom: 1px solid var(--border);
  }

  .caption {
    padding-inline: 0;
    border-top: none;
    border-bottom: 1px solid var(--border);
  }
}
