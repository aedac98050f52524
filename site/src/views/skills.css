h2, p { margin: 0 }

p { font-size: 0.85rem }

ul {
  display: grid;
  gap: 0.4rem;
  margin: 0;
  padding: 0;
  outline: none;
}

li, form {
  display: grid;
  grid-template-columns: minmax(0, 1fr) 7rem 2.4rem;
  align-items: center;
  gap: 0.5rem;
  margin: 0;
}

li b { padding-inline: 0.75rem }

form button { grid-column: span 2 }
