/* The page is only as wide as lets the map and the chart below it fit the window's height. */
main {
  box-sizing: border-box;
  max-width: max(60rem, (100dvh - 17.5rem) * 1.6 + 24.5rem);
  margin: 0 auto;
  padding: 0.75rem 1.25rem;
}

header {
  display: flex;
  flex-wrap: wrap;
  align-items: center;
  justify-content: space-between;
  gap: 0.25rem 1.5rem;
}

h1 {
  margin: 0;
  color: var(--stone);
  font-size: 1.7rem;
  font-weight: 500;
}

header :global([role="tablist"]) {
  max-width: 100%;
  margin: 0;
}

.tick {
  color: var(--step);
}

.board {
  display: grid;
  grid-template-columns: minmax(0, 1fr) 21rem;
  gap: 1rem;
  margin-top: 0.75rem;
  padding: 0;
}

.field,
.sidebar {
  display: flex;
  flex-direction: column;
  gap: 0.75rem;
}

/* The workshop's tools make a long column, so its map stays in view beside them. */
.workshop .field {
  position: sticky;
  top: 0.5rem;
  align-self: start;
}

/* In one column, each part's own `order` puts the controls and the verdict under the map. */
@media (max-width: 56rem) {
  main {
    padding-inline: 0.6rem;
  }

  .board {
    display: flex;
    flex-direction: column;
    gap: 0.6rem;
  }

  .field,
  .sidebar {
    display: contents;
  }
}

/* There the workshop's map stays above its tools, and a field is never scrolled in behind it. */
@media (max-width: 56rem) and (orientation: portrait) {
  .workshop :global(.map) {
    position: sticky;
    top: 0;
    z-index: 1;
    box-shadow: 0 0 0 1px var(--rule), 0 -0.5rem 0 0.4rem var(--night);
  }

  .workshop :global(:is(input, select, button)) {
    scroll-margin-top: 66vw;
  }
}

/* The tabs take two rows, and the rest gives way so that the verdict is on the first screen. */
@media (max-width: 46rem) {
  main {
    padding-top: 0.4rem;
  }

  h1 {
    font-size: 1.3rem;
  }

  header {
    gap: 0;
  }

  header :global([role="tablist"]) {
    flex-wrap: wrap;
    gap: 0 0.3rem;
    width: 100%;
  }

  header :global([role="tab"]) {
    flex: 1 0 17%;
    gap: 0.1rem;
    height: 2.2rem;
    min-height: 0;
    font-size: min(1rem, 3.6vw);
  }

  .board {
    margin-top: 0.5rem;
  }
}

/* The map takes every touch that's on it, so on a phone that's held sideways it mustn't fill the
   screen. It stays at the left, and all the rest scrolls beside it. */
@media (min-width: 30rem) and (max-height: 30rem),
  (min-width: 30rem) and (max-width: 56rem) and (min-aspect-ratio: 7/5) {
  main {
    --map-text: 1.6px;
    padding: 0.3rem 0.6rem 0.6rem;
  }

  h1 {
    font-size: 1.1rem;
  }

  header {
    gap: 0;
  }

  header :global([role="tablist"]) {
    flex-wrap: wrap;
    gap: 0 0.3rem;
    width: 100%;
  }

  header :global([role="tab"]) {
    flex: 1 0 auto;
    gap: 0.1rem;
    height: 2.2rem;
    min-height: 0;
    font-size: 0.9rem;
  }

  .board {
    display: grid;
    grid-template-columns: min((100dvh - 5rem) * 1.6, 100% - 19rem) minmax(0, 1fr);
    gap: 0 0.6rem;
    margin-top: 0.5rem;
  }

  .field,
  .sidebar {
    display: contents;
  }

  .field > :global(:not(.map)),
  .sidebar > :global(*) {
    grid-column: 2;
    margin-bottom: 0.6rem;
  }

  /* The chart follows the task, the controls and the tools. */
  .sidebar > :global(section) {
    order: -1;
  }

  /* A swipe that starts on the slider's track would aim, and drop the clap that it's meant to show. */
  @media (pointer: coarse) {
    .sidebar :global(.aim input) {
      pointer-events: none;
    }

    .sidebar :global(.aim input::-webkit-slider-thumb) {
      pointer-events: auto;
    }

    .sidebar :global(.aim input::-moz-range-thumb) {
      pointer-events: auto;
    }
  }

  /* As on an upright phone, a path's description may take two lines. */
  .field :global(footer) {
    min-height: 2.7rem;
  }

  /* It spans more rows than there are parts beside it. */
  .board :global(.map) {
    position: sticky;
    top: 0.5rem;
    grid-area: 1 / 1 / span 12;
    align-self: start;
  }
}
