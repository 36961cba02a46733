.species {
  width: min(54rem, 100vw - 1.5rem);
  max-width: none;
  background: var(--paper);
  color: var(--ink);
}

h2,
.link {
  overflow-wrap: anywhere;
}

header {
  display: flex;
  flex-wrap: nowrap;
  align-items: start;
  justify-content: space-between;
}

h2 {
  margin: 0;
  font-size: 1.8rem;
  font-weight: 400;
  line-height: 1.15;
}

p,
ul {
  margin: 0 0 0.4rem;
}

.pair {
  display: grid;
  grid-template-columns: repeat(auto-fit, minmax(min(16rem, 100%), 1fr));
  gap: 0.5rem 2rem;
}

.pair > div {
  display: grid;
  grid-row: span 2;
  grid-template-rows: subgrid;
}

.sending {
  display: grid;
  gap: 0.4rem;
  padding-top: 0.6rem;
  border-top: 1px solid var(--rule);
}

h3 {
  margin: 0;
  font-size: 1rem;
}

.destination {
  display: grid;
  grid-template-columns: auto minmax(0, 1fr);
  gap: 0.6rem;
  align-items: center;
  line-height: 1.2;
  overflow-wrap: anywhere;
}

.obstacle {
  display: block;
  color: var(--red-ink);
  font-size: 0.875rem;
}

/* Both birds fit on one sheet with their names and notes, however small the sheet is. */
@media print {
  .species {
    padding-block: 0;
    font-size: min(1rem, 2.6vmin);
  }

  h2 { font-size: 1.8em; }
  .pair { grid-template-columns: repeat(2, minmax(0, 1fr)); }

  header button,
  .sending { display: none; }
}
