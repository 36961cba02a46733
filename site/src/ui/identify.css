.identify {
  display: grid;
  gap: 0.6rem;
  outline: none;
}

.slip {
  display: grid;
  gap: 0.6rem;
  padding: 0.7rem;
  border: 1px solid var(--rule);
  border-radius: 6px;
  background: var(--paper);
}

/* Its height is fixed, so that Yes and No stay under the pointer from one question to the next. */
.asking {
  display: grid;
  grid-template-columns: 4.75rem minmax(0, 1fr);
  gap: 0.7rem;
  align-items: center;
  min-height: 5.25rem;
}

.sample {
  width: 100%;
  border: 1px solid var(--rule);
  border-radius: 50%;
  background: #e4ede6;
}

.question,
.verdict {
  margin: 0;
  font-size: 1.1rem;
  line-height: 1.2;
}

.verdict {
  text-align: center;
  text-wrap: balance;
}

.found {
  width: 12rem;
  margin: 0 auto;
}

.trail {
  margin: 0;
  padding: 0;
  font-size: 0.95rem;
  list-style: none;
}

.trail li {
  display: flex;
  gap: 0.5rem;
  align-items: center;
  min-height: 1.7rem;
  margin: 0;
}

.step {
  flex: 1;
}
