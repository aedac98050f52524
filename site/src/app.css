/* The masthead is a mown pitch. */
.masthead {
  display: flex;
  flex-wrap: wrap;
  align-items: center;
  gap: 0.5rem 1.5rem;
  padding: 0.7rem var(--gutter);
  background: repeating-linear-gradient(100deg, #12492c 0 5rem, #155232 5rem 10rem);
  color: white;
}

hgroup { min-width: 0 }

hgroup p {
  margin: 0;
  color: #b9e4c6;
  font-size: 0.7rem;
  font-weight: 700;
  letter-spacing: 0.1em;
  text-transform: uppercase;
}

h1 {
  margin: 0;
  font-size: 1.25rem;
  overflow-wrap: anywhere;
}

main { padding: 0.9rem var(--gutter) 2rem }

.tools {
  display: flex;
  gap: 0.2rem;
  margin-inline-start: auto;
  background: none;
}
