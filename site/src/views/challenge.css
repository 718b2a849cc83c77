h2 {
  margin: 0;
  color: var(--clap);
  font-size: 1.5rem;
  font-weight: 500;
}

p {
  margin: 0.3rem 0;
}

details,
summary {
  padding: 0;
  border: 0;
  color: var(--quiet);
}

summary {
  width: fit-content;
}
