.figure {
  display: block;
  align-self: end;
  width: 100%;
  overflow: visible;
}

.pointer text {
  fill: var(--ink);
  font-style: italic;
  text-anchor: middle;
}

/* However short the sheet is, there's room on it for the caption too. */
@media print {
  .figure { max-height: 55vh; }
}
