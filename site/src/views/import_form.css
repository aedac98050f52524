textarea {
  width: 100%;
  height: 9rem;
  field-sizing: fixed;
  font-family: ui-monospace, monospace;
  font-size: 0.8rem;
}

fieldset {
  display: flex;
  flex-flow: row wrap;
  gap: 0.3rem 1.2rem;
}

fieldset label {
  margin: 0;
  overflow-wrap: anywhere;
}

.findings {
  margin: 0;
  padding: 0.6rem 1rem 0.6rem 1.8rem;
  border-radius: var(--radius);
  background: color-mix(in oklab, var(--primary) 10%, transparent);
}

.warnings {
  display: grid;
  gap: 0.5rem;
  margin: 0;
  padding: 0;
  list-style: none;
}
