.map {
  position: relative;
  aspect-ratio: 64 / 40;
  overflow: hidden;
  border-radius: var(--radius);
  box-shadow: 0 0 0 1px var(--rule);
  user-select: none;
}

.map > :global(*) {
  position: absolute;
  width: 100%;
  height: 100%;
}

.map > .clock {
  inset: auto 0.5rem 0.5rem auto;
  width: auto;
  height: auto;
  margin: 0;
  padding: 0.15rem 0.7rem;
  border-radius: 1rem;
  background: #0d111cd0;
  color: var(--stone);
  font-size: 0.8rem;
  font-variant-numeric: tabular-nums;
  pointer-events: none;
}

#refusal {
  inset: 0.4rem 0.4rem auto;
  width: fit-content;
  height: auto;
  margin: 0 auto;
  padding: 0.2rem 0.8rem;
  border: 1px solid var(--friend);
  border-radius: var(--radius);
  background: #0d111ce0;
  color: var(--friend);
  font-size: 0.9rem;
  pointer-events: none;
}

#plaza {
  border-radius: inherit;
  outline: none;
  cursor: crosshair;
  touch-action: none;
}

#plaza:focus-visible {
  outline: 2px solid #6b7899;
  outline-offset: -2px;
}

#plaza.building,
#plaza.building .player {
  cursor: default;
}

.player {
  color: var(--clap);
  cursor: grab;
}

.friend {
  color: var(--friend);
}
