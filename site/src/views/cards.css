.player {
  display: grid;
  flex: 1;
  grid-template-columns: auto minmax(0, 1fr);
  align-items: center;
  gap: 0 0.45rem;
  min-width: 0;
  line-height: 1.25;
}

.player .shirt { grid-row: span 2 }

.headline {
  display: flex;
  align-items: center;
  gap: 0.15rem;
}

.name {
  display: block;
  flex: 1;
  min-width: 0;
  min-height: 0;
  padding: 0;
  overflow: hidden;
  font-weight: 600;
  text-align: start;
  text-overflow: ellipsis;
  white-space: nowrap;
}

small {
  display: flex;
  flex-wrap: wrap;
  gap: 0 0.4rem;
  color: var(--muted-foreground);
  font-size: 0.75rem;
}

.keeper {
  color: var(--foreground);
  font-weight: 700;
  text-decoration: none;
}

.rating {
  font-size: 1rem;
  font-variant-numeric: tabular-nums;
}

.shift {
  display: flex;
  color: var(--strict);
}

.shift.risen { color: var(--primary-text) }

.shirt {
  display: inline-grid;
  flex: none;
  place-items: center;
  width: 2.1rem;
  height: 1.9rem;
  background: var(--tier, var(--unplaced));
  clip-path: polygon(30% 0, 40% 9%, 60% 9%, 70% 0, 100% 20%, 91% 46%, 81% 41%, 81% 100%, 19% 100%, 19% 41%, 9% 46%, 0 20%);
  color: var(--on-tier);
  font-size: 0.72rem;
  font-weight: 700;
  letter-spacing: -0.03em;
}

.shirt.in-goal {
  background: var(--keeper);
  color: #1c2400;
}

.doubt {
  color: var(--unknown);
  font-weight: 600;
  white-space: nowrap;
}

.doubt.close { color: var(--close) }

.partner { overflow-wrap: anywhere }

/* It's filled in, so that it doesn't rely on color alone, and isn't taken for a doubt. */
.partner.apart {
  padding-inline: 0.35rem;
  border-radius: 0.3rem;
  background: var(--strict);
  color: var(--on-tier);
  font-weight: 700;
}

.pin {
  display: flex;
  flex: none;
  width: auto;
  min-height: 0;
  margin-block: -0.2rem;
  padding: 0.2rem;
  color: var(--tier);
}

.pin :global(svg) { fill: currentColor }
