.plate {
  --columns: 2;
  display: grid;
  grid-template-columns: repeat(var(--columns), minmax(0, 1fr));
  margin: 0;
  padding: 0;
  list-style: none;
}

@container (min-width: 36rem) {
  .plate { --columns: 3; }
}

@container (min-width: 52rem) {
  .plate { --columns: 4; }
}

/* The birds in a row stand on one line, however tall they are. */
.specimen {
  position: relative;
  display: grid;
  grid-row: span 2;
  grid-template-rows: subgrid;
  padding: 0.5rem 0 0.75rem;
  text-align: center;
}

.caption {
  padding: 0 0.25rem;
}

.caption h3 {
  margin: 0;
  font-size: 1rem;
  line-height: 1.25;
  overflow-wrap: anywhere;
}

.name {
  display: inline;
  width: auto;
  padding: 0;
  background: none;
  font: inherit;
  text-align: center;
}

.name:hover {
  text-decoration: underline;
}

/* A click anywhere on the bird is a click on its name. */
.name::after {
  position: absolute;
  inset: 0;
  content: "";
  cursor: zoom-in;
}

.caption p {
  margin: 0;
  color: var(--faded-ink);
  font-size: 0.875rem;
  line-height: 1.3;
}

.caption .vagrant {
  color: var(--red-ink);
}

.last-line {
  display: flex;
  gap: 0.25rem;
  align-items: center;
  justify-content: center;
}

@media screen {
  .specimen {
    transition: opacity 0.3s, filter 0.3s;
  }

  .ruled-out {
    opacity: 0.25;
    filter: grayscale(1);
  }

  .locked {
    border-radius: 8px;
    background: #f4e8c9;
    box-shadow: inset 0 0 0 2px var(--paper), inset 0 0 0 3px var(--rule);
  }
}

/* A sheet can end in the middle of a grid's row, but not of a line. So on paper the birds are set
   like words, with their feet on the baseline. */
@media print {
  .plate {
    display: block;
    orphans: 1;
    widows: 1;
  }

  .specimen {
    display: inline-grid;
    grid-template: none / minmax(0, 1fr);
    width: calc(100% / var(--columns));
  }
}
