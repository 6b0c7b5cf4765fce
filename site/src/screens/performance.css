.performance {
  display: grid;
  flex: 1;
  grid-template-columns: minmax(0, 5fr) minmax(0, 5fr) minmax(0, 4.4fr);
  grid-template-rows: minmax(23rem, 1fr) auto;
  gap: 0.75rem;
}

.running-order { grid-column: 1 / -1; }
.running-order li { transition: opacity 0.3s, translate 0.3s; }
.running-order .waiting { opacity: 0.5; }
.running-order [aria-current] { outline: 4px solid var(--gold); translate: 0 -0.3rem; }

.placard {
  position: absolute;
  top: 0;
  left: 0;
  padding: 0.35rem 0.7rem;
  background: var(--ink);
  color: var(--gold);
  font-size: 0.78rem;
}

/* This keeps clear of where the next buttons appear, so that a late click can't dismiss the verdict. */
.skip { align-self: center; margin-bottom: 5.5rem; }

.announcement { display: grid; flex: 1; place-content: center; gap: 0.6rem; text-align: center; }
.announcement p { min-height: 2.6em; font-size: 1.15rem; font-style: italic; }
.announcement p:first-child { min-height: 0; }

.announcement h3 {
  margin: 0;
  color: var(--red);
  font-size: 1.7rem;
  font-weight: bold;
  text-shadow: 2px 2px 0 var(--gold);
  text-transform: uppercase;
}

/* The two men stay side by side, however narrow the screen is, and leave room for the stamp. */
@media (max-width: 62rem) {
  .performance { flex: none; grid-template: min(46vw + 5rem, 100svh - 5rem) auto auto / minmax(0, 1fr) minmax(0, 1fr); gap: 0.5rem; }
  .outcome { grid-column: 1 / -1; }
  .skip { margin-bottom: 0; }
}
