h3 { margin: 0 }

h3 small, dt {
  color: var(--muted-foreground);
  font-size: 0.8rem;
  font-weight: 400;
}

.skill-averages {
  display: grid;
  grid-template-columns: repeat(2, minmax(0, 1fr));
  gap: 0.2rem 1.2rem;
  margin: 0.4rem 0 0;
  overflow-wrap: anywhere;
}

.skill-averages div {
  display: flex;
  align-items: baseline;
  justify-content: space-between;
  gap: 0.4rem;
}

dd {
  flex: none;
  margin: 0;
  font-weight: 700;
}

.mark-grid {
  margin-bottom: 0.6rem;
  overflow-x: auto;
  scroll-margin-top: 3rem;
}

/* It's tight, so that three days and a column for no day fit on a phone. */
table {
  width: 100%;
  margin: 0;
}

th, td {
  padding: 0.15rem;
  text-align: center;
}

th {
  font-size: 0.8rem;
  font-weight: 400;
  white-space: normal;
}

thead th { font-size: 0.7rem }

th:first-child {
  width: 100%;
  text-align: start;
}

td :global(input.score) { width: 2.6rem }

details {
  margin-block: 0.4rem;
  font-size: 0.9rem;
}
