@import "stet/look";

@palette { color: #35604f; gray: warm }

:root {
  --ink: #33291f;
  --faded-ink: #655745;
  --red-ink: #9c3a26;
  --paper: #faf4e4;
  --desk: #e6dcc4;
  --rule: #cdbf9f;
  --serif: "Iowan Old Style", "Palatino Linotype", Palatino, Georgia, "Liberation Serif", serif;
  --font-sans: var(--serif);
  --font-heading: var(--serif);
  --font-size: 16px;
  --radius: 4px;

  /* Automatic dark mode takes an SVG of up to 64 by 64 pixels for an icon, and lightens its ink. */
  --least-drawing-width: 66px;
}

html,
body,
.desk {
  background: var(--desk);
  color: var(--ink);

  /* The birds' colors are what tells them apart, so the browser mustn't darken them. */
  color-scheme: only light;
}

/* On a light system, Chromium's automatic dark mode overrules that. Only light-dark() can tell. */
@supports (color: light-dark(white, black)) {
  @media screen {
    .paper { fill: light-dark(transparent, var(--paper)); }
  }
}

/* A high-contrast theme recolors the text, but each drawing keeps its ink and its paper. */
@media (forced-colors: active) {
  :where(svg:has(> .drawing)) {
    forced-color-adjust: none;
    background: var(--paper);
  }
}

.desk {
  display: grid;
  grid-template-columns: minmax(0, 1fr);
  gap: 1.25rem;
  align-items: start;
  max-width: 100rem;
  margin: 0 auto;
  padding: clamp(0.6rem, 2vw, 1.25rem);
}

@media screen and (width >= 56rem) {
  .desk { grid-template-columns: 18rem minmax(0, 1fr); }
}

/* Whatever has the focus is scrolled clear of the tray of controls, and the end of the page can be. */
@media screen and (width < 56rem) {
  html {
    --tray-height: 40dvh;
    --tray-clearance: calc(var(--tray-height) + 3.5rem);
    scroll-padding-bottom: var(--tray-clearance);
  }

  .desk {
    gap: 0.6rem;
    padding-bottom: var(--tray-clearance);
  }
}

/* The notice keeps to the top, clear of the tray and the focus. It has its own Dismiss button. */
.toasts { --toasts-inset: 0 0.6rem auto auto; }
.toast { font-size: 0.875rem; }
.toast-dismiss { display: none; }
html:has(.toast) { scroll-padding-top: 6rem; }

.sheet {
  container-type: inline-size;
  padding: clamp(0.6rem, 2vw, 2rem);
  background: var(--paper);
  box-shadow: 0 1px 2px #4a3a1c40, 0 10px 30px #4a3a1c26;
}

.numeral {
  color: var(--red-ink);
  font-weight: 700;
}

.latin {
  font-style: italic;
}

.compare {
  display: inline-block;
  color: var(--red-ink);
}

.hint {
  margin: 0;
  color: var(--faded-ink);
  font-size: 0.875rem;
  line-height: 1.3;
}

.button-row {
  display: flex;
  gap: 0.3rem;
}

.button-row > button {
  flex: auto;
  padding-inline: 0.25rem;
}

/* Ordinary buttons are slips of the same paper as the page. */
button:where(:not(.primary, .ghost, .plain, .link, [role="tab"])) {
  border: 1px solid var(--rule);
  background: var(--paper);
  color: var(--ink);

  &:hover:enabled { border-color: var(--faded-ink); }
}

.chapter {
  margin-top: 1.25rem;
  padding-top: 1.5rem;
  border-top: 3px double var(--rule);
}

.chapter h2 {
  margin: 0;
  font-size: 1.6rem;
  font-weight: 400;
  text-align: center;
}

.intro {
  margin: 0.2rem 0 0.9rem;
  color: var(--faded-ink);
  font-style: italic;
  text-align: center;
  text-wrap: balance;
}

.letter {
  display: inline-grid;
  flex: none;
  place-items: center;
  width: 1.35rem;
  height: 1.35rem;
  border: 1px solid var(--primary);
  border-radius: 50%;
  color: var(--primary);
  font-size: 0.8rem;
  font-weight: 700;
  line-height: 1;
}

.portrait {
  display: block;
  width: 100%;
}

/* On paper, the plate is shrunk, so that it usually fits one upright sheet. */
@media print {
  html,
  body,
  .desk,
  .sheet {
    display: block;
    padding: 0;
    background: none;
    box-shadow: none;
  }

  .sheet {
    zoom: 0.68;
  }

  :focus-visible { outline: none; }

  /* An enlarged bird is printed in place of the page, and not on top of it. */
  .desk:has(dialog[open]) main { display: none; }

  .chapter {
    border: 0;
    break-inside: avoid;
  }
}
