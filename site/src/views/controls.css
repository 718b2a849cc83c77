section {
  display: grid;
  gap: 0.5rem;
}

p {
  margin: 0;
  color: var(--quiet);
  font-size: 0.85rem;
}

.segmented {
  display: grid;
  grid-template-columns: 1fr 1fr;
  width: auto;
}

.aim {
  display: grid;
  grid-template-columns: auto 1fr 2.3rem;
  align-items: center;
  gap: 0.6rem;
  text-align: end;
  font-variant-numeric: tabular-nums;
}

/* A layout can leave only the slider's thumb to take a finger. */
@media (pointer: coarse) {
  .aim input {
    pointer-events: var(--track-pointer-events);
  }

  .aim input::-webkit-slider-thumb {
    pointer-events: auto;
  }

  .aim input::-moz-range-thumb {
    pointer-events: auto;
  }
}

.buttons {
  display: grid;
  grid-template-columns: 1fr 1fr;
  gap: 0.5rem;
}

.buttons button {
  height: 2.9rem;
}

.primary {
  font-size: 1.15rem;
  font-weight: 700;
}
