.places {
  display: flex;
  gap: 0.3rem 1rem;
  align-items: start;
  margin-bottom: 0.4rem;
}

/* The names wrap, so that none is off the side of a phone. Their columns are even, so that the page
   doesn't jump when a dial changes one. */
.place-list {
  display: grid;
  flex: 1;
  grid-template-columns: repeat(auto-fill, minmax(10.5rem, 1fr));
  gap: 0.2rem;
  min-width: 0;
  overflow: visible;
  border: 0;
  box-shadow: none;
}

.place-list :global([role="tab"]) {
  justify-content: start;
  height: auto;
  min-height: 2rem;
  margin: 0;
  padding: 0.2rem 0.4rem;
  color: var(--ink);
  font-size: 0.9rem;
  line-height: 1.2;
  text-align: start;
  white-space: normal;
  overflow-wrap: anywhere;
}

.place-list :global([aria-selected="true"]) {
  background: var(--paper);
}

.button-row > button {
  padding-inline: 0.6rem;
}

@media (width < 40rem) {
  .places {
    flex-direction: column;
    align-items: stretch;
  }
}

@media print {
  .places { display: none; }
}
