figure {
  margin: 0;
  padding: 0.9rem 1rem;
}

figcaption { color: inherit }

h3, p { margin: 0 }

p { font-size: 0.85rem }

svg {
  display: block;
  width: 100%;
  max-height: 32rem;
}

line {
  opacity: 0.3;
  stroke: var(--muted-foreground);
}

line:hover { opacity: 1 }

.halo { fill: var(--card) }

.dot {
  stroke: var(--unknown);
  stroke-dasharray: 4 3;
  stroke-width: 2;
}

.compared .dot {
  fill: var(--strict);
  stroke: var(--strict);
  stroke-dasharray: none;
}

.high .dot {
  fill: var(--generous);
  stroke: var(--generous);
}

text {
  dominant-baseline: central;
  fill: currentColor;
  font-size: 14px;
  font-weight: 600;
  text-anchor: middle;
}

.left text { text-anchor: end }

.right text { text-anchor: start }
