figure {
  position: relative;
  margin: 0;
}

figcaption {
  position: absolute;
  margin: 0;
  color: var(--quiet);
  font-size: 0.85rem;
}

svg {
  display: block;
  width: 100%;
  max-height: 10rem;
}

.stairs {
  fill: #756756;
}

.climb,
.shown-climb {
  fill: none;
  stroke: var(--step);
  stroke-width: 0.12;
}

.shown-climb {
  stroke: white;
  stroke-width: 0.25;
}

.player {
  fill: var(--clap);
}

.friend {
  fill: var(--friend);
}
