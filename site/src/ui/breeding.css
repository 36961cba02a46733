.breeding {
  display: grid;
  gap: 0.4rem;
}

.lock {
  position: relative;
  border-radius: 50%;
  color: var(--faded-ink);
}

.lock[aria-pressed="true"] {
  background: var(--red-ink);
  color: var(--paper);
}

@media print {
  .lock { display: none; }
}
