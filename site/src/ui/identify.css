.identify {
  display: grid;
  gap: 0.6rem;
  outline: none;
}

.slip {
  display: grid;
  gap: 0.6rem;
  padding: 0.7rem;
  border: 1px solid var(--rule);
  border-radius: 6px;
  background: var(--paper);
}

/* Its height is fixed, so that Yes and No stay under the pointer from one question to the next. */
.asking {
  display: grid;
  grid-template-columns: 4.75rem minmax(0, 1fr);
  gap: 0.7rem;
  align-items: center;
  min-height: 5.25rem;
}

.sample {
  display: flex;
  justify-content: center;
  aspect-ratio: 1;
  overflow: hidden;
  border: 1px solid var(--rule);
  border-radius: 50%;
  background: #e4ede6;
  forced-color-adjust: none;
}

/* Any extra width is outside the circle, so the bird is no larger for it. */
.sample svg {
  flex: none;
  width: max(100%, var(--least-drawing-width));
  height: 100%;
  background: none;
}

.question,
.verdict {
  margin: 0;
  font-size: 1.1rem;
  line-height: 1.2;
}

.verdict {
  text-align: center;
  text-wrap: balance;
  overflow-wrap: anywhere;
}

.found {
  width: 12rem;
  margin: 0 auto;
}

.trail {
  margin: 0;
  padding: 0;
  font-size: 0.95rem;
  list-style: none;
}

.trail li {
  display: flex;
  gap: 0.5rem;
  align-items: center;
  min-height: 1.7rem;
  margin: 0;
}

.step {
  flex: 1;
}

.mistaken {
  color: var(--red-ink);
}

.spyglass {
  display: grid;
  place-items: center;
  width: 15.5rem;
  height: 15.5rem;
  margin: 0 auto;
  padding: 0 0.75rem;
  overflow: hidden;
  border: 6px solid var(--ink);
  border-radius: 50%;
  background: linear-gradient(#d9e8e6, #f3f0d8 60%, #cfdcaa);
  box-shadow: inset 0 0 1.25rem #33291f55;
  forced-color-adjust: none;
}

/* It faces the other way from the birds on the plate, which makes it harder to match at a glance. */
.spyglass :global(svg) {
  scale: -0.92 0.92;
  overflow: visible;
  background: none;
}

/* The paper fills the glass. */
.spyglass :global(.paper) {
  scale: 3;
  transform-box: fill-box;
  transform-origin: center;
}

@media (width < 56rem) {
  .spyglass {
    width: 10rem;
    height: 10rem;
    padding: 0 0.25rem;
    border-width: 3px;
  }

  .asking {
    grid-template-columns: 3.75rem minmax(0, 1fr);
    min-height: 4rem;
  }
}

@media (prefers-reduced-motion: no-preference) {
  .spyglass :global(svg) { animation: come-into-focus 0.7s ease-out; }
}

@keyframes come-into-focus {
  from {
    filter: blur(8px);
    translate: 2.5rem 0;
  }
}
