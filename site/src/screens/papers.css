.papers:focus-visible { outline-color: var(--paper); }
.ruled { padding-top: 0.5rem; border-top: 3px double var(--faded-ink); }

.testimony { display: grid; grid-template-columns: auto 1fr; gap: 0.6rem; font-size: 0.92rem; line-height: 1.2; }
.testimony q { font-style: italic; }
.testimony .meaning { margin-top: 0.1rem; color: var(--navy); font-size: 0.85rem; }

.laws { display: grid; gap: 0.5rem; margin: 0; padding: 0; }
.laws li { display: grid; grid-template-columns: 8rem 1fr; align-items: center; gap: 0.7rem; margin: 0; font-size: 0.92rem; line-height: 1.2; }
.laws rect { fill: var(--linen); stroke: var(--ink); }
.arrow { fill: var(--red); }

/* The notepad takes whatever room is left on the sheet. */
textarea {
  flex: 1 0 1.6rem;
  min-height: 1.6rem;
  max-height: none;
  padding: 0 0.3rem;
  border: 0;
  background: repeating-linear-gradient(transparent 0 calc(1.5rem - 1px), #c9b488 0 1.5rem) local;
  color: var(--navy);
  font-style: italic;
  line-height: 1.5rem;
  field-sizing: fixed;
  resize: none;

  &:not(:focus-visible) { box-shadow: none; }
}

/* Beside the man, the sheet is as tall as he is, and scrolls. */
@media (width > 62rem) {
  .papers { contain: size; overflow-y: auto; padding-bottom: 0; scroll-padding-bottom: 1.5rem; scrollbar-color: var(--faded-ink) var(--paper); }

  /* A browser may hide its scrollbar, so a label sticks to the foot of the sheet. The sheet's bottom
     margin covers it, once that's in view. */
  .papers::before, .papers::after { position: relative; flex: 0 0 1.25rem; order: 1; margin-inline: -0.9rem; }
  .papers::before { content: "More below ▾" / ""; position: sticky; bottom: 0; margin-top: -0.5rem; background: var(--ink); color: var(--gold); font: bold 0.78rem / 1.25rem var(--slab); text-align: center; }
  .papers::after { content: ""; margin-top: -1.75rem; background: var(--paper); }
}

@media (max-width: 62rem) {
  textarea { flex-basis: 4.6rem; }
}
