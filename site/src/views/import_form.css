textarea {
  width: 100%;
  height: 9rem;
  field-sizing: fixed;
  font-family: ui-monospace, monospace;
  font-size: 0.8rem;
}

fieldset {
  display: flex;
  flex-flow: row wrap;
  gap: 0.3rem 1.2rem;
}

fieldset label {
  margin: 0;
  overflow-wrap: anywhere;
}
