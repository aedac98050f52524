.side-by-side {
  display: grid;
  grid-template-columns: minmax(0, 6fr) minmax(0, 5fr);
  align-items: start;
  gap: 1rem;
}

.circle { padding: 0.9rem 1rem }

.apart {
  border: 1px dashed var(--unknown);
  box-shadow: none;
}

h3, p { margin: 0 }

.circle p { font-size: 0.85rem }

small {
  color: var(--muted-foreground);
  font-weight: 400;
}

ul {
  margin: 0.5rem 0 0;
  padding: 0;
}

li {
  display: grid;
  grid-template-columns: 8.5rem 1fr 8.5rem auto;
  align-items: center;
  gap: 0 0.6rem;
  margin: 0;
}

.who {
  display: grid;
  padding-block: 0.35rem;
  line-height: 1.25;
  overflow-wrap: anywhere;
}

.track {
  position: relative;
  align-self: stretch;
  background: linear-gradient(var(--muted-foreground) 0 0) center / 1px 100% no-repeat;
}

.bar, .whisker {
  position: absolute;
  top: 50%;
  translate: 0 -50%;
}

.bar {
  height: 1.2rem;
  border-radius: 4px 0 0 4px;
  background: var(--strict);
}

.bar.high {
  border-radius: 0 4px 4px 0;
  background: var(--generous);
}

.whisker {
  height: 2px;
  background: var(--foreground);
}

.verdict {
  font-size: 0.85rem;
  text-align: end;
}

@media (max-width: 60rem) {
  .side-by-side { grid-template-columns: minmax(0, 1fr) }
}

@media (max-width: 32rem) {
  li { grid-template-columns: 5.5rem 1fr 4rem auto }
}
