.naming {
  display: flex;
  flex-flow: row wrap;
  gap: 0.3rem 0.6rem;
  align-items: center;
  margin: 0.4rem 0;
}

label,
button {
  flex: none;
  margin: 0;
}

input {
  flex: 1 1 12rem;
  width: auto;
  min-width: 0;
  max-width: 22rem;
}

p {
  flex-basis: 100%;
  margin: 0;
  color: var(--red-ink);
  font-size: 0.875rem;
}

@media print {
  .naming { display: none; }
}
