.toolbar { margin-block: 0.7rem }

.toolbar p {
  margin: 0;
  font-size: 0.85rem;
}

.tiers {
  display: grid;
  grid-auto-columns: minmax(14.5rem, 1fr);
  grid-auto-flow: column;
  gap: 0.6rem;
}

/* The columns scroll in their own box, so that their headers stay in view during a drag. */
@media screen {
  .tiers {
    position: relative;
    max-height: calc(100dvh - 1rem);
    overflow: auto;
  }
}

@media print {
  .tiers {
    grid-auto-flow: row;
    grid-template-columns: repeat(3, 1fr);
    print-color-adjust: exact;
  }

  .tier { break-inside: avoid }

  .tier :global(li > button) { display: none }
}

.tier {
  --wash: color-mix(in oklab, var(--tier) 8%, var(--background));
  display: flex;
  flex-direction: column;
  border-radius: var(--radius);
  background: var(--wash);
}

.tier :global(ul) {
  display: flex;
  flex: 1;
  flex-direction: column;
  gap: 0.25rem;
  min-height: 6rem;
  margin: 0;
  padding: 0.35rem;
  list-style: none;
}

.tier :global(li) {
  display: flex;
  align-items: center;
  gap: 0;
  margin: 0;
  padding: 0.25rem 0.5rem 0.25rem 0;
  border: 1px solid var(--border);
  border-radius: calc(var(--radius) - 2px);
  background: var(--card);
}

.tier :global(li:has(.doubt)) {
  border-color: color-mix(in oklab, var(--unknown) 55%, var(--card));
  border-style: dashed;
}

.tier :global(li:has(.doubt.close)) {
  border: 1px solid color-mix(in oklab, var(--close-mark) 65%, var(--card));
  background: color-mix(in oklab, var(--close-mark) 11%, var(--card));
}

.tier :global(li:has(.moved)) { animation: arrive 2s }

@keyframes arrive {
  0%, 50% { box-shadow: 0 0 0 3px var(--tier) }
}

/* It floats, so that the columns don't shift under the pointer. */
.forecast {
  position: fixed;
  z-index: 20;
  bottom: 1.5rem;
  left: 50%;
  width: max-content;
  max-width: 92vw;
  margin: 0;
  padding: 0.6rem 1.1rem;
  border-radius: 1.5rem;
  background: #101a14;
  box-shadow: 0 0 0 1px #fff4, 0 6px 20px #0005;
  color: white;
  font-weight: 600;
  pointer-events: none;
  translate: -50%;
}

.forecast.refused { background: #a82a1a }
