@media screen {
  .slips { display: none }
}

/* The dashed line is where to cut. */
.slip {
  padding-block: 1rem 1.3rem;
  border-bottom: 1px dashed #777;
  break-inside: avoid;
}

h2, p { margin: 0 0 0.3rem }

ul {
  margin: 0;
  padding: 0;
}

li {
  display: grid;
  grid-template-columns: 3rem 1fr 1fr 4rem;
  align-items: center;
  gap: 0.6rem;
  margin: 0;
  padding-block: 0.3rem;
  border-top: 1px solid #ccc;
  break-inside: avoid;
}

.bib { font-size: 1.3rem }

.box {
  height: 2.2rem;
  border: 1.5px solid black;
  border-radius: 4px;
}
