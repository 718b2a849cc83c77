path {
  fill: none;
  stroke-linecap: round;
}

text {
  fill: var(--quiet);
  font-size: var(--map-text);
}

.joints {
  stroke: #ffffff0a;
  stroke-width: 0.07;
}

.scale {
  stroke: var(--quiet);
  stroke-width: 0.08;
}

.zone {
  fill: #ffffff08;
  stroke: #ffffff40;
  stroke-width: 0.08;
  stroke-dasharray: 0.5 0.4;
}

.terrace,
.tread {
  stroke: #0d111c90;
  stroke-width: 0.08;
}

.shadows {
  fill: #070a12;
  stroke: #070a12;
  stroke-width: 0.5;
  opacity: 0.5;
}

.stone path {
  stroke: var(--stone);
  stroke-width: 0.5;
}

.stone circle {
  fill: var(--stone);
}

/* Round dashes of no length make a row of bushes. */
.hedge path {
  stroke: #214a3d;
  stroke-width: 1.4;
  stroke-dasharray: 0 0.9;
}

.hedge path + path {
  stroke: #31664f;
  stroke-width: 0.7;
}

.tree {
  fill: #1e4539;
}

.tree .middle {
  fill: #285945;
}

.tree .top {
  fill: #346d53;
}
