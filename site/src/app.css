/* All of the page's layouts are here, and no other sheet has a breakpoint.

   Wide       The map and the chart are at the left, and the rest is in a sidebar.
   Upright    Up to 56rem wide, everything is in one column.
   Sideways   In a low or a squat window, the map is at the left, and the rest scrolls beside it.

   Each overrides those before it. A layout places the parts, and changes what's inside one only by
   the variables on `main`. */

/* ---- Wide ---- */

main {
  /* On the map, a pixel is a meter. */
  --map-text: 0.95px;

  /* The line under the chart, which describes a path. */
  --path-caption-height: 1.6rem;

  /* Whether a clap won is said under the verdict's readings. */
  --outcome-order: 0;
  --outcome-margin: 0.6rem 0 0;

  /* Whether a finger on the Aim slider's track moves it. */
  --track-pointer-events: auto;

  /* The page is only as wide as lets the map and the chart below it fit the window's height. */
  box-sizing: border-box;
  max-width: max(60rem, (100dvh - 17.5rem) * 1.6 + 24.5rem);
  margin: 0 auto;
  padding: 0.75rem 1.25rem;
}

header {
  display: flex;
  flex-wrap: wrap;
  align-items: center;
  justify-content: space-between;
  gap: 0.25rem 1.5rem;
}

h1 {
  margin: 0;
  color: var(--stone);
  font-size: 1.7rem;
  font-weight: 500;
}

header :global([role="tablist"]) {
  max-width: 100%;
  margin: 0;
}

.tick {
  color: var(--step);
}

.board {
  display: grid;
  grid-template-columns: minmax(0, 1fr) 21rem;
  gap: 1rem;
  margin-top: 0.75rem;
  padding: 0;
}

.field,
.sidebar {
  display: flex;
  flex-direction: column;
  gap: 0.75rem;
}

/* The workshop's tools make a long column, so its map stays in view beside them. */
.workshop .field {
  position: sticky;
  top: 0.5rem;
  align-self: start;
}

/* ---- Upright and sideways ---- */

/* The parts leave their two columns, and come in this order. */
@media (max-width: 56rem), (max-height: 30rem) {
  .field,
  .sidebar {
    display: contents;
  }

  .task { order: 1; }
  .plaza { order: 2; }
  .controls { order: 3; }
  .verdict, .friend-switch { order: 4; }
  .tools { order: 5; }
  .chart { order: 6; }
  .side-view { order: 8; }
  .help { order: 9; }
}

/* On a phone, either way up, the tabs are small and may take two rows. */
@media (max-width: 46rem), (max-height: 30rem), (max-width: 56rem) and (min-aspect-ratio: 7/5) {
  header {
    gap: 0;
  }

  header :global([role="tablist"]) {
    flex-wrap: wrap;
    gap: 0 0.3rem;
    width: 100%;
  }

  header :global([role="tab"]) {
    gap: 0.1rem;
    height: 2.2rem;
    min-height: 0;
  }
}

/* ---- Upright ---- */

@media (max-width: 56rem) {
  /* The verdict starts by saying whether the clap won, so that it's right under the Clap button. */
  main {
    --outcome-order: -1;
    --outcome-margin: 0 0 0.5rem;
    padding-inline: 0.6rem;
  }

  .board {
    display: flex;
    flex-direction: column;
    gap: 0.6rem;
  }

  /* Free play has no tools, so its chart comes right after the controls. */
  .board:not(.workshop) .friend-switch {
    order: 7;
  }
}

/* The workshop's map stays above its tools, and a field is never scrolled in behind it. */
@media (max-width: 56rem) and (orientation: portrait) {
  .workshop .plaza {
    position: sticky;
    top: 0;
    z-index: 1;
    box-shadow: 0 0 0 1px var(--rule), 0 -0.5rem 0 0.4rem var(--night);
  }

  .workshop :global(:is(input, select, button)) {
    scroll-margin-top: 66vw;
  }
}

/* The heading gives way, so that the verdict is on the first screen. */
@media (max-width: 46rem) {
  main {
    padding-top: 0.4rem;
  }

  h1 {
    font-size: 1.3rem;
  }

  header :global([role="tab"]) {
    flex: 1 0 17%;
    font-size: min(1rem, 3.6vw);
  }

  .board {
    margin-top: 0.5rem;
  }
}

/* A path's description may take two lines here, and mustn't shake the page as it changes. */
@media (max-width: 36rem) {
  main {
    --map-text: 1.8px;
    --path-caption-height: 2.7rem;
  }
}

/* ---- Sideways ---- */

/* The map takes every touch that's on it, so it mustn't fill the screen. */
@media (min-width: 30rem) and (max-height: 30rem),
  (min-width: 30rem) and (max-width: 56rem) and (min-aspect-ratio: 7/5) {
  main {
    --map-text: 1.6px;
    --path-caption-height: 2.7rem;

    /* A swipe that starts on the track would aim, and drop the clap that it's meant to show. */
    --track-pointer-events: none;
    padding: 0.3rem 0.6rem 0.6rem;
  }

  h1 {
    font-size: 1.1rem;
  }

  header :global([role="tab"]) {
    flex: 1 0 auto;
    font-size: 0.9rem;
  }

  .board {
    display: grid;
    grid-template-columns: min((100dvh - 5rem) * 1.6, 100% - 19rem) minmax(0, 1fr);
    gap: 0 0.6rem;
    margin-top: 0.5rem;
  }

  /* It spans more rows than there are parts beside it. */
  .board .plaza {
    position: sticky;
    top: 0.5rem;
    grid-area: 1 / 1 / span 12;
    align-self: start;
  }

  .chart,
  .sidebar > :global(*) {
    grid-column: 2;
    margin-bottom: 0.6rem;
  }

  /* Here the friend's switch comes before the chart in free play too. */
  .board:not(.workshop) .friend-switch {
    order: 4;
  }
}
