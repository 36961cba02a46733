/* In a narrow window the tree is an indented list. `--joint` is how far down a twig meets its bird. */
.tree {
  --twig: 0.9rem;
  --joint: 1.75rem;
  --line: 1.5px solid #a8976f;
}

ul,
li {
  position: relative;
  margin: 0;
  padding: 0;
  list-style: none;
}

li ul {
  margin-left: var(--twig);
}

li li {
  padding-left: var(--twig);
}

li li::before,
li li::after {
  position: absolute;
  left: 0;
  content: "";
}

li li::before {
  inset-block: 0;
  border-left: var(--line);
}

li li:last-child::before {
  bottom: calc(100% - var(--joint));
}

li li::after {
  top: var(--joint);
  width: var(--twig);
  border-top: var(--line);
}

.relative {
  display: flex;
  gap: 0 0.4rem;
  align-items: center;
  min-height: 3.5rem;
  padding: 0.2rem;
  font-size: 0.9rem;
  line-height: 1.15;
  break-inside: avoid;
}

.living b {
  overflow-wrap: anywhere;
}

.picture {
  flex: none;
  width: 5rem;
  min-width: var(--least-drawing-width);
}

.gains {
  margin: 0;
  color: var(--faded-ink);
  font-size: 0.8rem;
  font-style: italic;
}

/* With more room, it grows from left to right. */
@container (min-width: 44rem) {
  .tree {
    --twig: 1.8cqw;
    --joint: 50%;
  }

  li {
    display: flex;
    align-items: center;
  }

  li li:first-child::before {
    top: 50%;
  }

  li ul::before {
    position: absolute;
    top: 50%;
    right: 100%;
    width: var(--twig);
    border-top: var(--line);
    content: "";
  }

  .relative:not(.living) {
    flex: none;
    width: 22cqw;
  }

  .tree > li > .relative {
    flex-direction: column;
    width: 15cqw;
    text-align: center;
  }

  .tree > li > .relative .picture {
    width: 100%;
  }
}
