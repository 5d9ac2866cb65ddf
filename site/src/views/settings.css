.settings {
  display: grid;
  gap: 0.5rem;
}

.setting {
  display: grid;
  grid-template-columns: 6.4rem minmax(0, 1fr);
  align-items: center;
}

.scale {
  display: block;
  padding-right: 0.5rem;
  line-height: 1.2;
}

.choices {
  display: grid;
  grid-auto-columns: minmax(0, 1fr);
  grid-auto-flow: column;
  gap: 3px;
}

.choices button {
  min-width: 0;
  padding-inline: 0;
  border-radius: 6px;
}

.choices button[aria-pressed="true"] {
  background: var(--mood-color);
  color: var(--on-lamp);
  font-weight: 700;
}

.moods {
  grid-auto-flow: row;
  grid-template-columns: repeat(3, minmax(0, 1fr));
}

.moods button[aria-pressed="false"] {
  color: hsl(var(--hue) 80% 78%);
}

.regrow {
  min-height: 2.6rem;
  margin-top: 0.25rem;
  border: 1px solid var(--lamp);
  background: var(--lamp-faint);
  color: var(--lamp);
  font-size: 1rem;
  font-weight: 700;
}

.regrow:hover:enabled {
  background: var(--lamp);
  color: var(--on-lamp);
}

.hint,
.hint button {
  font-size: 0.8rem;
}
