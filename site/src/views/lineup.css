figure {
  display: flex;
  align-items: center;
  gap: 1rem;
  margin: 0;
}

figcaption {
  flex: 0 0 13.5rem;
  margin: 0;
}

.effect {
  margin: 0.4rem 0 0;
  color: var(--muted-foreground);
  font-size: 0.85rem;
  line-height: 1.3;
}

.effect b { color: var(--foreground) }

svg {
  flex: 1;
  min-width: 0;
  max-height: 18rem;
}

line { stroke: var(--border) }

text {
  dominant-baseline: central;
  fill: var(--on-tier);
  font-size: 9.5px;
  font-weight: 700;
  text-anchor: middle;
}

.tick {
  fill: var(--muted-foreground);
  font-size: 12px;
  font-weight: 400;
}

.dot { cursor: pointer }

circle { fill: var(--tier) }

.in-doubt circle { stroke: #b98ae8 }

.close circle { stroke: var(--close-mark) }

.dot:hover circle { stroke: var(--foreground) }

@media (prefers-reduced-motion: no-preference) {
  .dot { transition: translate 0.7s cubic-bezier(0.3, 0, 0.2, 1) }
}

@media (max-width: 60rem) {
  figure { display: none }
}
