.map {
  position: relative;
  aspect-ratio: 64 / 40;
  overflow: hidden;
  border-radius: var(--radius);
  box-shadow: 0 0 0 1px var(--rule);
  user-select: none;
}

.map > :global(*) {
  position: absolute;
  width: 100%;
  height: 100%;
}

#plaza {
  border-radius: inherit;
  outline-offset: -2px;
  cursor: crosshair;
  touch-action: none;
}

#plaza:focus:not(:focus-visible) {
  outline: none;
}

.player {
  color: var(--clap);
  cursor: grab;
}

.friend {
  color: var(--friend);
}

@media (max-width: 56rem) {
  .map {
    order: -2;
  }
}
