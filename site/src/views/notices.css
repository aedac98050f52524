.welcome {
  display: flex;
  flex-wrap: wrap;
  align-items: center;
  gap: 0.4rem 1rem;
  padding: 0.45rem var(--gutter);
  background: color-mix(in oklab, var(--primary) 12%, var(--background));
}

.welcome p {
  flex: 1 1 20rem;
  margin: 0;
}

.alert { margin: 0.6rem var(--gutter) }
