.workbench {
  display: grid;
  gap: 0.6rem;
}

p {
  margin: 0;
  color: var(--quiet);
  font-size: 0.85rem;
}

.adders,
.history {
  display: flex;
  flex-wrap: wrap;
  gap: 0.35rem;
}

.adders button,
.history button {
  flex: 1 0 auto;
}

.chooser {
  display: grid;
  grid-template-columns: minmax(0, 1fr) auto;
  gap: 0.35rem;
}

.power {
  justify-self: start;
}

form {
  display: grid;
  grid-template-columns: repeat(4, minmax(0, 1fr));
  align-items: end;
  gap: 0.35rem;
}

form p {
  grid-column: 1 / -1;
}

form label {
  gap: 0.1rem;
  color: var(--quiet);
  font-size: 0.75rem;
  font-weight: 400;
  white-space: nowrap;
}

form input,
form select {
  width: 100%;
  min-width: 0;
  padding-inline: 0.4rem 0.1rem;
  font-size: 1rem;
}

form button {
  grid-column: 4;
  align-self: end;
  width: 100%;
  margin: 0;
}

.pending {
  border-color: var(--clap);
  color: var(--clap);
}
