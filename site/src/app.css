/* The page is only as wide as lets the map and the chart below it fit the window's height. */
main {
  box-sizing: border-box;
  max-width: max(60rem, (100dvh - 17.5rem) * 1.6 + 24.5rem);
  margin: 0 auto;
  padding: 0.75rem 1.25rem;
}

header {
  display: flex;
  flex-wrap: wrap;
  align-items: center;
  justify-content: space-between;
  gap: 0.25rem 1.5rem;
}

h1 {
  margin: 0;
  color: var(--stone);
  font-size: 1.7rem;
  font-weight: 500;
}

header :global([role="tablist"]) {
  max-width: 100%;
  margin: 0;
}

.tick {
  color: var(--step);
}

.board {
  display: grid;
  grid-template-columns: minmax(0, 1fr) 21rem;
  gap: 1rem;
  margin-top: 0.75rem;
  padding: 0;
}

.field,
.sidebar {
  display: flex;
  flex-direction: column;
  gap: 0.75rem;
}

/* The workshop's tools make a long column, so its map stays in view beside them. */
.workshop .field {
  position: sticky;
  top: 0.5rem;
  align-self: start;
}

/* In one column, each part's own `order` puts the controls and the verdict under the map. */
@media (max-width: 56rem) {
  main {
    padding-inline: 0.6rem;
  }

  .board {
    display: flex;
    flex-direction: column;
    gap: 0.6rem;
  }

  .field,
  .sidebar {
    display: contents;
  }
}

/* There the workshop's map stays above its tools, and a field is never scrolled in behind it. */
@media (max-width: 56rem) and (orientation: portrait) {
  .workshop :global(.map) {
    position: sticky;
    top: 0;
    z-index: 1;
    box-shadow: 0 0 0 1px var(--rule), 0 -0.5rem 0 0.4rem var(--night);
  }

  .workshop :global(:is(input, select, button)) {
    scroll-margin-top: 66vw;
  }
}

/* The tabs take two rows, and the rest gives way so that the verdict is on the first screen. */
@media (max-width: 46rem) {
  main {
    padding-top: 0.4rem;
  }

  h1 {
    font-size: 1.3rem;
  }

  header {
    gap: 0;
  }

  header :global([role="tablist"]) {
    flex-wrap: wrap;
    gap: 0 0.3rem;
    width: 100%;
  }

  header :global([role="tab"]) {
    flex: 1 0 17%;
    gap: 0.1rem;
    height: 2.2rem;
    min-height: 0;
    font-size: min(1rem, 3.6vw);
  }

  .board {
    margin-top: 0.5rem;
  }
}
