.ruled { padding-top: 0.5rem; border-top: 3px double var(--faded-ink); }

.testimony { display: grid; grid-template-columns: auto 1fr; gap: 0.6rem; font-size: 0.92rem; line-height: 1.2; }
.testimony q { font-style: italic; }
.testimony .meaning { margin-top: 0.1rem; color: var(--navy); font-size: 0.85rem; }

.laws { display: grid; gap: 0.5rem; margin: 0; padding: 0; }
.laws li { display: grid; grid-template-columns: 8rem 1fr; align-items: center; gap: 0.7rem; margin: 0; font-size: 0.92rem; line-height: 1.2; }
.laws rect { fill: var(--linen); stroke: var(--ink); }
.arrow { fill: var(--red); }

/* The notepad takes whatever room is left on the sheet. */
textarea {
  flex: 1 0 1.6rem;
  min-height: 1.6rem;
  max-height: none;
  padding: 0 0.3rem;
  border: 0;
  background: repeating-linear-gradient(transparent 0 calc(1.5rem - 1px), #c9b488 0 1.5rem) local;
  color: var(--navy);
  font-style: italic;
  line-height: 1.5rem;
  field-sizing: fixed;
  resize: none;

  &:not(:focus-visible) { box-shadow: none; }
}

/* Beside the man, the sheet is as tall as he is, and scrolls. A browser may hide its scrollbar, so
   the foot of the sheet is shaded until the paper at its end comes over that. */
@media (width > 62rem) {
  .papers {
    container-type: scroll-state;
    contain: size;
    overflow-y: auto;
    padding-bottom: 0.4rem;
    scroll-padding-bottom: 1.5rem;
    background:
      linear-gradient(transparent, var(--paper) 25%) bottom / 100% 2rem no-repeat local,
      linear-gradient(transparent, var(--faded-ink)) bottom / 100% 1.25rem no-repeat,
      var(--paper);
    scrollbar-color: var(--faded-ink) var(--paper);
  }
}

/* On a laptop, it's written smaller, so that three statements show at once. */
@media (min-width: 80rem) and (max-height: 54rem) {
  .papers { gap: 0.3rem; padding-top: 0.5rem; }
  .papers > p { font-size: 0.94rem; line-height: 1.2; }
  .ruled { padding-top: 0.35rem; }
  .testimony :global(.cameo) { width: 2.4rem; }
}

/* Where the browser can tell, it's said in words too. The label takes up no room. */
@container scroll-state(scrollable: bottom) {
  .papers::after {
    content: "More below ▾" / "";
    position: sticky;
    bottom: -0.4rem;
    flex: none;
    margin: -1.75rem -0.9rem 0;
    background: var(--ink);
    color: var(--gold);
    font: bold 0.78rem / 1.25rem var(--slab);
    text-align: center;
  }
}

@media (max-width: 62rem) {
  textarea { flex-basis: 4.6rem; }
}
