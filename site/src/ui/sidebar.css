.sidebar {
  display: grid;
  grid-template-columns: minmax(0, 1fr);
  gap: 0.75rem;
  align-content: start;
}

/* The controls stay in view beside the page that they change. */
@media (min-width: 56rem) {
  .sidebar {
    position: sticky;
    top: 1rem;
    max-height: calc(100dvh - 1.5rem);
    margin: -0.25rem;
    padding: 0.25rem;
    overflow-y: auto;
  }
}

h1 {
  margin: 0;
  font-size: 2rem;
  font-style: italic;
  font-weight: 400;
  line-height: 1.1;
}

header p {
  margin: 0.2rem 0 0;
  color: var(--faded-ink);
}

.panel {
  display: grid;
  grid-template-columns: minmax(0, 1fr);
  gap: 0.75rem;
  margin: 0;
  padding: 0;
}

@media print {
  .sidebar { display: none; }
}
