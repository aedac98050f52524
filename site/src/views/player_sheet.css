header {
  display: flex;
  align-items: center;
  gap: 0.9rem;
}

header > :global(.shirt) {
  margin-inline: 0.4rem;
  scale: 1.45;
}

hgroup {
  flex: 1;
  min-width: 0;
  overflow-wrap: anywhere;
}

h2, h3, p { margin: 0 }

.figures {
  display: grid;
  grid-template-columns: 1.2fr 1.2fr 1fr;
  margin: 0;
  padding: 0.7rem 1rem;
  border-radius: var(--radius);
  background: color-mix(in oklab, var(--tier) 10%, transparent);
}

dt, .muted {
  color: var(--muted-foreground);
  font-size: 0.8rem;
}

dd {
  margin: 0;
  font-size: 1.5rem;
  font-weight: 700;
}

dd small { font-weight: 400 }

/* A new score can change these words, which mustn't move the next thing that someone clicks. */
.reason { min-height: 5lh }

.marks {
  margin: 0.4rem 0 0;
  padding: 0;
  list-style: none;
}

.marks li { margin: 0 }

.marks li > div {
  display: flex;
  align-items: center;
  gap: 0.7rem;
  padding-block: 0.2rem;
}

.marks span { flex: 1 }

.correction { color: var(--muted-foreground) }
