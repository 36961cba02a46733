.sheet-title {
  margin: 0;
  font-size: clamp(1.5rem, 4cqw, 2.4rem);
  font-weight: 400;
  line-height: 1.15;
  text-align: center;
  overflow-wrap: anywhere;
}

.plate-number {
  display: block;
  color: var(--red-ink);
  font-size: 1rem;
  letter-spacing: 0.08em;
}

.scene {
  display: block;
  width: 100%;
  min-height: 7rem;
  margin-bottom: 0.6rem;
  border: 1px solid var(--faded-ink);
}
