.assessment {
  display: grid;
  flex: 1;
  grid-template-columns: minmax(0, 5.2fr) minmax(0, 4.8fr) minmax(0, 4.4fr);
  grid-template-rows: minmax(23rem, 1fr) auto;
  gap: 0.75rem;
}

.assessment > :global(section) { scroll-margin-top: 0.5rem; outline-color: var(--paper); }

/* A laptop has width to spare and no height, so the glass is wider and shorter. */
@media (min-width: 80rem) and (max-height: 54rem) {
  .assessment { grid-template: 1fr auto / minmax(0, 5.3fr) minmax(0, 3.5fr) minmax(0, 5.6fr); gap: 0.6rem; }
}

/* On a tablet the papers go along the top, and on a phone everything is in one column. */
@media (max-width: 62rem) {
  .assessment { grid-template: auto minmax(24rem, auto) / minmax(0, 1fr) minmax(0, 1fr); }
  .assessment { padding-bottom: var(--signposts-height); }
  .assessment > :global(:is(.papers, .worksheet)) { grid-column: 1 / -1; }
}

@media (max-width: 42rem) {
  .assessment { grid-template: auto 95vw / minmax(0, 1fr); }
}
