section {
  display: flex;
  flex-direction: column;
  transition: border-color 0.4s, box-shadow 0.4s;
}

.won {
  border-color: var(--step);
  box-shadow: 0 0 1.5rem #5fe0c425;
}

ul {
  display: grid;
  gap: 0.55rem;
  margin: 0;
  padding: 0;
}

li {
  display: flex;
  flex-wrap: wrap;
  justify-content: space-between;
  gap: 0.2rem;
}

li :global(svg) {
  margin-inline-start: 0.3rem;
}

small {
  color: var(--quiet);
}

.bar {
  width: 100%;
  overflow: hidden;
  border-radius: 2px;
  background: var(--rule);
}

.bar div {
  height: 4px;
  background: var(--clap);
  transition: width 0.4s;
}

.met,
strong {
  color: var(--step);
}

.met .bar div {
  background: var(--step);
}

p {
  margin: 0;
  font-size: 0.9rem;
}

p:not(:empty) {
  order: var(--outcome-order);
  width: 100%;
  margin: var(--outcome-margin);
}

button {
  width: 100%;
  margin-top: 0.6rem;
}
