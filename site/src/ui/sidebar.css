h1 {
  margin: 0;
  font-size: 2rem;
  font-style: italic;
  font-weight: 400;
  line-height: 1.1;
}

header p {
  margin: 0.2rem 0 0;
  color: var(--faded-ink);
}

.tray {
  --border: var(--rule);
}

.panel {
  display: grid;
  grid-template-columns: minmax(0, 1fr);
  gap: 0.6rem;
  margin: 0;
  padding: 0.75rem 0 0;
}

/* The controls stay in view beside the page that they change. */
@media (width >= 56rem) {
  .sidebar {
    position: sticky;
    top: 1rem;
    max-height: calc(100dvh - 1.5rem);
    margin: -0.25rem;
    padding: 0.25rem;
    overflow-y: auto;
  }

  .tray { margin-top: 0.6rem; }
  .fold { display: none; }
}

@media (width < 56rem) {
  .tray {
    position: fixed;
    inset: auto 0 0;
    z-index: 1;
    padding: 0 0.75rem;
    background: var(--desk);
    box-shadow: 0 -2px 12px #4a3a1c59;
  }

  .panel {
    max-height: var(--tray-height);
    margin: 0 -0.75rem;
    padding: 0.6rem 0.75rem;
    overflow-y: auto;
    overscroll-behavior: contain;
  }

  .fold {
    position: absolute;
    top: 0.1rem;
    right: 0.5rem;
  }

  .folded .fold {
    position: static;
    width: 100%;
    height: 2.75rem;
  }

  .folded .modes,
  .folded .panel { display: none; }
}

@media print {
  .sidebar { display: none; }
}
