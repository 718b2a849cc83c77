ellipse {
  fill: currentColor;
}

text {
  fill: currentColor;
  stroke: var(--night);
  stroke-width: 0.25;
  stroke-linejoin: round;
  paint-order: stroke;
  font-size: var(--map-text);
  font-weight: 600;
  text-anchor: middle;
  pointer-events: none;
}

.halo {
  fill: currentColor;
  fill-opacity: 0.13;
  stroke: currentColor;
  stroke-opacity: 0.5;
  stroke-width: 0.07;
}

.arms {
  fill: none;
  stroke: currentColor;
  stroke-width: 0.24;
  stroke-linejoin: round;
}

.head {
  fill: #3b2a26;
  stroke: #fff2dc;
  stroke-width: 0.09;
}

.sight {
  stroke: var(--clap);
  stroke-width: 0.09;
  stroke-dasharray: 0.3 0.5;
}
