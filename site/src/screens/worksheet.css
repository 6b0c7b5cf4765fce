.worksheet { --rows-height: 17rem; }
header { display: flex; flex-wrap: wrap; align-items: center; gap: 0.4rem; }
header h2 { flex: 1 0 100%; }
.ruled { margin-top: 0.4rem; padding-top: 0.5rem; border-top: 3px double var(--faded-ink); }
header button { height: 2rem; min-height: 0; padding: 0 0.45rem; gap: 0.25rem; font-size: 0.76rem; }

.tools { display: flex; margin-right: auto; }
.tools button { border-radius: 0; }
.tools button + button { border-left: 0; }
.tools button:focus-visible { position: relative; }
.tools [aria-pressed="true"] { background: var(--navy); color: var(--linen); }

/* The clerk is under the grid, or beside it where there's more width than height. */
.figuring { display: grid; flex: 1; grid-template: auto 1fr / minmax(0, 1fr); gap: 0.6rem; }

@media (42rem < width <= 62rem) {
  .figuring { grid-template: auto / minmax(0, 3fr) minmax(0, 2fr); gap: 1rem; }
}

/* Beside the man, the tab above the sheet names it. */
@media (width > 62rem) {
  .worksheet { --rows-height: clamp(13rem, 60vh - 19rem, 19rem); gap: 0.4rem; padding: 0.45rem 0.6rem; }
  header h2 { flex-basis: 0; }
  h2:has(+ .tools) { display: none; }
  header button { height: 1.75rem; }
}

@media (min-width: 80rem) and (max-height: 54rem) {
  .worksheet { --rows-height: clamp(13rem, 34vh, 18rem); }
  .figuring { grid-template: 1fr / minmax(0, 1fr) 36%; gap: 0.5rem; }
  .figuring > :global(table) { align-self: start; }
}
