.caution {
  display: flex;
  align-items: center;
  gap: 0.5rem;
  font-weight: 400;
  white-space: nowrap;
}

.assignments {
  display: grid;
  grid-template-columns: repeat(auto-fill, minmax(min(22rem, 100%), 1fr));
  gap: 0.8rem;
}

.assignment { padding: 0.8rem 1rem }

h3 { margin: 0 0 0.3rem }

small {
  color: var(--muted-foreground);
  font-weight: 400;
}

ul {
  margin: 0;
  padding: 0;
  list-style: none;
}

li {
  display: flex;
  align-items: center;
  gap: 0.7rem;
  margin: 0;
  padding-block: 0.5rem;
  border-top: 1px solid var(--border);
}

li > div {
  flex: 1;
  min-width: 0;
}

li p {
  margin: 0;
  color: var(--muted-foreground);
  font-size: 0.8rem;
  line-height: 1.3;
}

.name {
  display: inline;
  width: auto;
  min-height: 0;
  margin-inline-end: 0.5rem;
  padding: 0;
  font-weight: 600;
}

.mark {
  color: var(--foreground);
  font-weight: 600;
  white-space: nowrap;
}

footer {
  position: sticky;
  bottom: 0;
  padding-block: 0.6rem;
  background: var(--background);
}
