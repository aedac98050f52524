header {
  position: sticky;
  z-index: 1;
  top: 0;
  display: flex;
  flex-wrap: wrap;
  align-items: center;
  gap: 0 0.4rem;
  padding: 0.45rem 0.65rem 0.2rem;
  border-top: 4px solid var(--tier);
  border-radius: var(--radius) var(--radius) 0 0;
  background: var(--wash);
}

h2 {
  flex: 1;
  overflow: hidden;
  margin: 0;
  font-size: 1.05rem;
  line-height: 2rem;
  text-overflow: ellipsis;
  white-space: nowrap;
}

.count {
  font-weight: 600;
  font-variant-numeric: tabular-nums;
}

.limits {
  display: flex;
  justify-content: space-between;
  width: 100%;
  margin: 0;
  color: var(--muted-foreground);
  font-size: 0.8rem;
}

.keepers {
  display: inline-flex;
  align-items: center;
  gap: 0.25rem;
}

.keepers.short {
  color: var(--destructive);
  font-weight: 700;
}

header > :global(button) { margin-inline: -0.2rem -0.45rem }

@media print {
  header > :global(button) { display: none }
}
