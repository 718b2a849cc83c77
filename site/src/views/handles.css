.off {
  fill: none;
  stroke: var(--stone);
  stroke-width: calc(var(--map-text) * 0.16);
  opacity: 0.5;
}

.chosen {
  color: #7cc4ff;
  fill: none;
  stroke: currentColor;
  stroke-width: calc(var(--map-text) * 0.25);
  stroke-linecap: round;
  cursor: move;
}

/* The chosen piece's mark covers its outline, so it has the same dashes. A column's are shorter. */
.off :global(path),
.dashed :global(path:not(.spokes)) {
  stroke-dasharray: 0.6 0.4;
  stroke-linecap: butt;
}

.off :global(circle),
.dashed :global(circle:not(.handle)) {
  stroke-dasharray: 0.36 0.27;
  stroke-linecap: butt;
}

.dashed :global(:not(.spokes, .handle)) {
  stroke-width: calc(var(--map-text) * 0.16);
  opacity: 0.7;
}

.refused {
  color: var(--friend);
}

.spokes {
  stroke-width: calc(var(--map-text) * 0.08);
  stroke-dasharray: 0.2 0.5;
  cursor: default;
}

.handle {
  r: calc(var(--map-text) * 0.5);
  fill: var(--night);
  cursor: grab;
}

.body {
  fill: currentColor;
  cursor: move;
}
