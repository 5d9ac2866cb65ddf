.stage {
  position: relative;
}

canvas {
  display: block;
  width: 100%;
  height: auto;
  border-radius: var(--radius) var(--radius) 0 0;
}

svg {
  position: absolute;
  inset: 0;
  width: 100%;
}

polyline {
  fill: none;
  stroke: white;
  stroke-width: 2.5;
  stroke-linecap: round;
  stroke-dasharray: 1 8;
  pointer-events: none;
}

.ring {
  fill: transparent;
  cursor: pointer;
}

.ring ellipse {
  stroke: hsl(var(--hue) 85% 42%);
  stroke-width: 2.5;
}

.ring:hover ellipse,
.ring.chosen ellipse {
  fill: var(--lamp);
}

.filming {
  position: absolute;
  top: 18%;
  right: 0.75rem;
  display: flex;
  gap: 0.6rem;
  align-items: center;
  padding: 0.3rem 0.3rem 0.3rem 0.8rem;
  border-radius: var(--radius);
  background: rgb(0 0 0 / 0.75);
}

.filming span::before {
  content: "●" / "";
  margin-right: 0.4rem;
  color: #ff5252;
}

progress {
  width: 5rem;
}
