/* The papers and the worksheet are leaves of one file, each with its tab. */
.file { grid-area: 1 / 1; }
.file + :global(section) { grid-area: 1 / 1; margin-top: calc(1.7rem - 2px); }
.leaf { padding: 0; }
.leaves { --ring: var(--paper); gap: 0.3rem; margin: 0 0 -2px; overflow: visible; border: 0; box-shadow: none; }

.leaves :global([role="tab"]) {
  height: 1.7rem;
  min-height: 0;
  padding: 0 0.8rem;
  border: 2px solid var(--ink);
  border-radius: 0.5rem 0.5rem 0 0;
  outline-offset: 1px;
  background: #d9bd85;
  box-shadow: none;
  color: var(--ink);
  font: bold 0.8rem var(--slab);
}

.leaves :global([aria-selected="true"]) { z-index: 1; border-bottom-color: var(--paper); background: var(--paper); color: var(--red); }
