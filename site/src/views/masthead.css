/* The masthead is a mown pitch. */
.masthead {
  display: flex;
  flex-wrap: wrap;
  align-items: center;
  gap: 0.5rem 1.5rem;
  padding: 0.7rem var(--gutter);
  background: repeating-linear-gradient(100deg, #12492c 0 5rem, #155232 5rem 10rem);
  color: white;
}

hgroup { min-width: 0 }

hgroup p {
  margin: 0;
  color: #b9e4c6;
  font-size: 0.7rem;
  font-weight: 700;
  letter-spacing: 0.1em;
  text-transform: uppercase;
}

h1 {
  margin: 0;
  font-size: 1.25rem;
  overflow-wrap: anywhere;
}

.tools {
  display: flex;
  gap: 0.2rem;
  margin-inline-start: auto;
}

.masthead :global([role=tablist]) {
  gap: 0.15rem;
  max-width: 100%;
  padding: 0.2rem;
  border: 0;
  border-radius: 2rem;
  background: #0004;
  box-shadow: none;
}

.masthead :global([role=tab]) {
  min-height: 0;
  margin: 0;
  padding: 0.4rem 0.9rem;
  border: 0;
  border-radius: 2rem;
  box-shadow: none;
  color: #d5eedd;
}

.masthead :global([role=tab][aria-selected=true]) {
  background: white;
  color: #12492c;
}

.tally {
  padding: 0 0.4rem;
  border-radius: 1rem;
  background: var(--close-mark);
  color: #2b1a00;
  font-size: 0.75rem;
  font-weight: 700;
}

@media (max-width: 62rem) {
  .masthead { column-gap: 0.3rem }

  hgroup { flex: 1 }

  .masthead :global([role=tablist]) {
    order: 1;
    width: 100%;
  }

  .masthead :global([role=tab]) {
    flex: auto;
    justify-content: center;
    padding-inline: 0.4rem;
    font-size: 0.85rem;
  }
}

@media (max-width: 32rem) {
  h1 { font-size: 1rem }

  .tools { gap: 0 }
}

@media print {
  .masthead { display: none }
}

.tools :global(button.ghost) { color: white }
