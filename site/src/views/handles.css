.chosen {
  color: #7cc4ff;
  fill: none;
  stroke: currentColor;
  stroke-width: calc(var(--map-text) * 0.25);
  stroke-linecap: round;
  cursor: move;
}

.refused {
  color: var(--friend);
}

.spokes {
  stroke-width: calc(var(--map-text) * 0.08);
  stroke-dasharray: 0.2 0.5;
  cursor: default;
}

.handle {
  r: calc(var(--map-text) * 0.5);
  fill: var(--night);
  cursor: grab;
}

.body {
  fill: currentColor;
  cursor: move;
}
