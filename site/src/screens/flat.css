.totals { margin: 0; padding-bottom: 0.6rem; font-size: 1.1rem; font-weight: bold; }
.spread { display: grid; grid-template-columns: repeat(5, minmax(0, 1fr)); gap: 0.9rem 0.7rem; margin: 0; padding: 0; list-style: none; }
li { display: grid; grid-template-columns: minmax(0, 1fr); margin: 0; }

.tile { display: flex; flex-direction: column; align-items: stretch; justify-content: start; gap: 0.2rem; height: auto; padding: 0; color: var(--ink); text-align: left; white-space: normal; cursor: zoom-in; }
.tile b { font: bold 0.95rem / 1.3 var(--slab); }
.tile:hover b { color: var(--pencil); }
.tile:hover :global(.swatch) { border-color: var(--pencil); box-shadow: 0 0 0 1px var(--pencil); }
.words { font-size: 0.95rem; line-height: 1.2; }

/* It overhangs the glass's heading, and so takes no height from the cloth. */
@media (min-width: 62rem) {
  .lay-flat { height: 1.5rem; min-height: 0; margin-block: -0.35rem -0.05rem; padding: 0 0.5rem; font-size: 0.76rem; }
}

@media (max-width: 62rem) {
  .spread { grid-template-columns: repeat(auto-fill, minmax(max(8rem, 30%), 1fr)); }
}
