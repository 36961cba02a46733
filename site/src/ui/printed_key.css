.couplets {
  columns: 16.5rem 3;
  column-gap: 2rem;
  margin: 0;
  padding: 0;
  list-style: none;
}

.couplet {
  display: grid;
  grid-template-columns: 1.6rem minmax(0, 1fr);
  column-gap: 0.4rem;
  margin: 0;
  padding: 0.45rem 0.25rem;
  font-size: 0.95rem;
  line-height: 1.4;
  break-inside: avoid;
  scroll-margin-top: 25vh;
}

@media screen {
  .couplet:target {
    border-radius: 6px;
    background: #f4e8c9;
  }
}

.couplet p {
  grid-column: 2;
  margin: 0;
}

.answer {
  display: flex;
  gap: 0.3rem;
  align-items: baseline;
}

.word {
  display: flex;
  flex: 1;
  gap: 0.3rem;
  align-items: baseline;
  color: var(--faded-ink);
  font-style: italic;
}

.word::after {
  flex: 1;
  border-bottom: 1px dotted;
  content: "";
}

.lead {
  text-align: right;
  overflow-wrap: anywhere;
}
