.findings {
  margin: 0;
  padding: 0.6rem 1rem 0.6rem 1.8rem;
  border-radius: var(--radius);
  background: color-mix(in oklab, var(--primary) 10%, transparent);
}

.warnings {
  display: grid;
  gap: 0.5rem;
  margin: 0;
  padding: 0;
  list-style: none;
}
