/* A card that slid into place from past the window's side would widen a phone's page, and move it. */
.theory { grid-column: 1 / -1; padding-top: 0.5rem; overflow-x: clip; }
.theory header { display: flex; flex-wrap: wrap; align-items: center; gap: 0.4rem 0.75rem; }
.prompt { flex: 1 1 16rem; }
.instruction { color: var(--faded-ink); font-style: italic; }

.clerk {
  padding: 0 0.6rem;
  border-left: 4px solid var(--pencil);
  background: var(--linen);
  color: var(--navy);
  font-size: 0.94rem;
  line-height: 1.2;
}

@media (min-width: 80rem) and (max-height: 54rem) {
  .theory { padding-bottom: 0.5rem; }
}

@media (max-width: 62rem) {
  .prompt { flex-basis: 70%; }
  .theory button { flex: auto; }
}
