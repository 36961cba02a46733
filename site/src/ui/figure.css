.figure {
  display: block;
  align-self: end;
  width: 100%;
  overflow: visible;
}

.pointer text {
  fill: var(--ink);
  font-style: italic;
  text-anchor: middle;
}
