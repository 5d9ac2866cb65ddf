.stage {
  position: relative;
}

canvas {
  display: block;
  width: 100%;
  height: auto;
  border-radius: var(--radius) var(--radius) 0 0;
}

svg {
  position: absolute;
  inset: 0;
  width: 100%;
}

polyline {
  fill: none;
  stroke: white;
  stroke-width: 2.5;
  stroke-linecap: round;
  stroke-dasharray: 1 8;
  pointer-events: none;
}

.ring {
  fill: transparent;
  cursor: pointer;
}

.ring ellipse {
  stroke: hsl(var(--hue) 85% 42%);
  stroke-width: 2.5;
}

.ring:hover ellipse,
.ring.chosen ellipse {
  fill: var(--lamp);
}
