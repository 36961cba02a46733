.dials {
  display: grid;
  gap: 0.6rem;
}

.presets [aria-pressed="true"] {
  border-color: var(--primary);
  background: #dde7d4;
}

fieldset {
  display: block;
  min-width: 0;
  margin: 0;
  padding: 0;
  border: 0;
}

legend {
  margin: 0;
  padding: 0;
  color: var(--faded-ink);
  font-size: 0.75rem;
  letter-spacing: 0.14em;
  text-transform: uppercase;
}

.dial {
  display: grid;
  grid-template-columns: 1.25rem 3.1rem minmax(0, 1fr) 5.2rem;
  gap: 0.35rem;
  align-items: center;
  min-height: 1.9rem;
}

.dial label {
  font-size: 0.95rem;
}

.dial input {
  width: 100%;
  min-width: 0;
}

#place-name {
  grid-column: span 2;
  min-height: 0;
  height: 1.7rem;
  padding: 0 0.4rem;
  background: var(--paper);
}

.reading {
  color: var(--faded-ink);
  font-size: 0.85rem;
  font-style: italic;
  white-space: nowrap;
}

.warnings p {
  margin: 0;
  color: var(--red-ink);
  font-size: 0.875rem;
}
