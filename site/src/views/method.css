.method {
  display: grid;
  grid-template-columns: repeat(auto-fit, minmax(16rem, 1fr));
  gap: 0.8rem 2rem;
  margin-top: 1.6rem;
}

h3, p { margin: 0 }

p {
  color: var(--muted-foreground);
  font-size: 0.85rem;
}
