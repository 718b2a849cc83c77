.panel {
  padding: 0.5rem 0.9rem;
}

header,
footer {
  display: flex;
  align-items: baseline;
  gap: 0.6rem;
  color: var(--quiet);
  font-size: 0.85rem;
}

footer {
  align-items: center;
  justify-content: space-between;
  min-height: var(--path-caption-height);
  font-variant-numeric: tabular-nums;
}

input {
  flex: none;
  width: 25%;
}

h3 {
  margin: 0;
  color: var(--stone);
  font-size: 0.9rem;
}

.plot {
  padding: 0.25rem 0.7rem 0 2.5rem;
}

svg {
  display: block;
  width: 100%;
  height: 126px;
  overflow: visible;
  touch-action: pan-y;
  user-select: none;
}

text {
  fill: var(--quiet);
  font-size: 11px;
  text-anchor: middle;
}

.prompt {
  font-size: 14px;
}

.at-left {
  text-anchor: start;
}

.level,
.at-right {
  text-anchor: end;
}

.grid {
  stroke: var(--rule);
}

.axis {
  stroke: #56617c;
}

.stem {
  stroke: var(--clap);
  stroke-width: clamp(1px, 0.17vw, 2.2px);
}

.from-step {
  stroke: var(--step);
}

.shown,
.playhead {
  stroke: white;
}

.pitch,
.hertz {
  fill: var(--stone);
}
