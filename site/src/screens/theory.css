.pose-card {
  position: relative;
  flex: 1;
  align-self: stretch;
  height: 100%;
  padding: 0.3rem 0.45rem 0.4rem;
  border: 1.5px solid var(--ink);
  border-top-width: 6px;
  background: var(--linen);
  font-size: 0.82rem;
  line-height: 1.2;
}

.plate { display: block; width: 100%; }
.pose-card .plate { height: clamp(4rem, 30vh - 9.5rem, 8rem); }
h3 { margin: 0 0 0.1rem; font-size: 0.9rem; font-weight: bold; line-height: 1.2; }
p { margin: 0; }
em { color: var(--faded-ink); }
.inspected { background: #cfe0ff; box-shadow: 0 0 0 1px #cfe0ff; }

/* It's stamped across his feet, so that the card keeps its size and its words. */
.pose-card :global(.warning) { position: absolute; translate: 0 -1.2rem; rotate: -3deg; }
.pose-card:has(:global(.warning)) { outline: 2px dashed var(--red); }

.place {
  position: absolute;
  top: 0.25rem;
  left: 0.3rem;
  width: 1.4rem;
  border-radius: 50%;
  background: var(--red);
  color: var(--paper);
  font: bold 0.8rem / 1.4rem var(--slab);
  text-align: center;
}

@container (min-width: 15.5rem) {
  .pose-card { display: grid; grid-template-columns: 45% 1fr; gap: 0.4rem; align-items: center; font-size: 0.9rem; }
  .pose-card .plate { height: auto; }
  .pose-card :global(.warning) { bottom: 0.4rem; left: 0.4rem; translate: none; }
}
