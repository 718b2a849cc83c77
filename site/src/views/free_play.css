p {
  color: var(--quiet);
  font-size: 0.9rem;
}

strong {
  color: var(--step);
  font-size: 1.1rem;
}

.refusal {
  color: var(--friend);
}

/* The workshop's tools would otherwise come between the Clap button and what it made. */
@media (max-width: 56rem) {
  .workshop {
    order: -1;
  }
}
