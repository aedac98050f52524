div > :global(input) { width: 100% }

/* A longer list would cover the name of the child whose sheet it is. */
div :global([role="listbox"]) {
  max-height: min(15rem, var(--available-height));
  overflow-y: auto;
}
