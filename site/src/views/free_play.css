p {
  color: var(--quiet);
  font-size: 0.9rem;
}

strong {
  color: var(--step);
  font-size: 1.1rem;
}

.refusal {
  color: var(--friend);
}
