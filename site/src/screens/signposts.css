.signposts {
  --ring: var(--paper);
  position: fixed;
  inset: auto 0 0;
  z-index: 2;
  display: flex;
  height: var(--signposts-height);
  border-top: 3px double var(--gold);
  background: var(--ink);
}

button {
  position: relative;
  display: flex;
  flex: auto;
  flex-direction: column;
  align-items: center;
  justify-content: center;
  gap: 0.15rem;
  height: auto;
  padding: 0;
  outline-offset: -4px;
  color: var(--paper);
  font: bold 0.72rem var(--slab);
}

button > :global(svg) { width: 1.25rem; height: 1.25rem; color: var(--gold); }
button:active { background: var(--deep-red); }
button > :global(.warning) { position: absolute; top: -0.85rem; box-shadow: 0 0 0 1px var(--paper); }
