.assessment {
  display: grid;
  flex: 1;
  grid-template-columns: minmax(0, 4fr) minmax(0, 6fr) minmax(0, 4.4fr);
  grid-template-rows: minmax(26rem, 1fr) auto;
  gap: 0.75rem;
}

.theory { grid-column: 1 / -1; padding-top: 0.5rem; }
.theory header { display: flex; flex-wrap: wrap; align-items: center; gap: 0.4rem 0.75rem; }
.theory header p { flex: 1 1 14rem; color: var(--faded-ink); font-style: italic; }
.advice:not(:has(p)) { position: absolute; }
.clerk { padding: 0.35rem 0.7rem; border: 1.5px dashed var(--navy); background: var(--linen); color: var(--navy); }
