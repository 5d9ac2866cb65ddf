.playbill {
  --digit-size: 1.35rem;

  height: 12.6rem;
  padding: 0.6rem 1rem;
  overflow: auto;
  outline-offset: -2px;
}

ol {
  display: flex;
  flex-wrap: wrap;
  gap: 0.4rem 1.2rem;
  margin: 0;
  padding: 0;
  list-style: none;
}

li {
  min-width: 0;
  margin: 0;
}

strong {
  color: hsl(var(--hue) 92% 68%);
  font: 700 1rem var(--font-heading);
  overflow-wrap: anywhere;
}

.caption {
  display: flex;
  flex-wrap: wrap;
  gap: 0.5rem;
  align-items: center;
  justify-content: space-between;
  padding: 0.5rem 1rem;
  border-top: 1px solid var(--border);
}
