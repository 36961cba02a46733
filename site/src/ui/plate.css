.plate {
  display: grid;
  grid-template-columns: repeat(2, minmax(0, 1fr));
  margin: 0;
  padding: 0;
  list-style: none;
}

@container (min-width: 36rem) {
  .plate { grid-template-columns: repeat(3, minmax(0, 1fr)); }
}

@container (min-width: 52rem) {
  .plate { grid-template-columns: repeat(4, minmax(0, 1fr)); }
}

/* The birds in a row stand on one line, however tall they are. */
.specimen {
  display: grid;
  grid-row: span 2;
  grid-template-rows: subgrid;
  padding: 0.5rem 0 0.75rem;
  text-align: center;
}

.figure {
  display: block;
  align-self: end;
  width: 100%;
  overflow: visible;
}

.pointer text {
  fill: var(--ink);
  font-style: italic;
  text-anchor: middle;
}

.caption {
  padding: 0 0.25rem;
}

.caption h3 {
  margin: 0;
  font-size: 1rem;
  line-height: 1.25;
}

.caption p {
  margin: 0;
  color: var(--faded-ink);
  font-size: 0.875rem;
  line-height: 1.3;
}

.caption .vagrant {
  color: var(--red-ink);
}

.last-line {
  display: flex;
  gap: 0.25rem;
  align-items: center;
  justify-content: center;
}

@media screen {
  .specimen {
    transition: opacity 0.3s, filter 0.3s;
  }

  .ruled-out {
    opacity: 0.25;
    filter: grayscale(1);
  }

  .locked {
    border-radius: 8px;
    background: #f4e8c9;
    box-shadow: inset 0 0 0 2px var(--paper), inset 0 0 0 3px var(--rule);
  }
}
