@import "stet/look";

@palette { color: #1b7a45 }

:root {
  --gutter: clamp(0.6rem, 1.5vw, 1.5rem);
  --on-tier: light-dark(white, #0c1510);
  --unplaced: light-dark(#68726c, #9aa59e);
  --keeper: #d3ee4b;
  --close: light-dark(#935300, #f5b84d);
  --close-mark: #f0a21a;
  --unknown: light-dark(#7a3fb8, #c9a4f5);
  --generous: light-dark(#1f6fb5, #7db8ee);
  --strict: light-dark(#b8432c, #f2957f);
}

[data-tier="1"] { --tier: light-dark(#17723f, #5ccb8a) }
[data-tier="2"] { --tier: light-dark(#1f63ad, #78b2f0) }
[data-tier="3"] { --tier: light-dark(#b23a63, #f08fb0) }
[data-tier="4"] { --tier: light-dark(#4b3fa8, #aaa2f5) }
[data-tier="5"] { --tier: light-dark(#0c7c86, #57cbd4) }
[data-tier="6"] { --tier: light-dark(#8a5a2b, #d8a877) }
[data-tier="none"] { --tier: var(--unplaced) }

main { padding: 0.9rem var(--gutter) 2rem }

input.score, button.score {
  width: 3.6rem;
  min-width: 0;
  padding-inline: 0.2rem;
  font-variant-numeric: tabular-nums;
  text-align: center;
}

/* A score that's worked out from marks, and leads to them. */
button.score {
  flex: none;
  color: var(--primary);
  text-decoration: underline;
}

.field-row {
  display: grid;
  grid-auto-columns: minmax(0, 1fr);
  grid-auto-flow: column;
  align-items: end;
  gap: 0.75rem;
}

/* A screen's heading, with its buttons. */
.intro {
  display: flex;
  flex-wrap: wrap;
  align-items: center;
  gap: 0.6rem 1rem;
}

.intro hgroup { flex: 1 1 22rem }

.intro :is(h2, p) { margin: 0 }

@media print {
  .screen-only { display: none !important }
}

@media screen {
  .score-grid { max-height: max(20rem, 100dvh - 11rem) }
}

.score-grid td { padding-block: 0.2rem }

/* The scores that were given stand out from the many blanks. */
.score-grid input:placeholder-shown:not(:hover, :focus) {
  border-color: transparent;
  background: none;
  box-shadow: none;
}
