.turntable { animation: spin 0.3s ease-out; }
.turntable :global(.piece) { cursor: zoom-in; }
.turntable :global(.piece:hover .linen) { fill: #dfeaff; }
.hand { fill: #6b421c; font-size: 17px; font-style: italic; text-anchor: middle; }
.turn { position: absolute; bottom: 0.5rem; left: 0.5rem; }

@keyframes spin { from { scale: 0.05 1; } }

header { display: flex; flex-wrap: wrap; align-items: center; justify-content: space-between; gap: 0.6rem 0.4rem; }
.close-up { display: flex; flex: 1; flex-direction: column; gap: 0.5rem; padding: 0; }
.close-up :global(.swatch) { flex: 1 0 11rem; min-height: 0; }
dl { display: grid; grid-template-columns: auto 1fr; gap: 0 0.6rem; margin: 0; font-size: 0.92rem; }
dt { color: var(--faded-ink); font-style: italic; font-weight: normal; }
dd { display: flex; flex-wrap: wrap; gap: 0 0.6rem; margin: 0; }
.caveat { color: var(--faded-ink); font-size: 0.85rem; line-height: 1.15; }

.scorch-chart { margin: 0; }
.scorch-chart ol { display: flex; gap: 2px; margin: 0; padding: 0; list-style: none; }
.scorch-chart li { flex: 1; margin: 0; color: white; font-weight: bold; text-align: center; box-shadow: 0 0 0 1px #0004; forced-color-adjust: none; }
.scorch-chart .pale { color: var(--ink); }
.scorch-chart [aria-current] { position: relative; outline: 3px solid var(--pencil); }
figcaption { margin-top: 0.25rem; color: var(--faded-ink); font-size: 0.88rem; text-align: center; }

/* On a laptop, the poses go beside the cloth, and the button keeps off his feet. */
@media (min-width: 80rem) and (max-height: 54rem) {
  :global(.claimant) .turn { bottom: 0.35rem; left: 0.35rem; width: 6.1rem; height: auto; gap: 0.2rem; padding: 0.15rem 0.25rem; font-size: 0.76rem; line-height: 1.1; white-space: normal; }
  .glass :global(.panel-tabs) { display: grid; grid-template-columns: repeat(5, auto); }
  .glass { gap: 0.35rem; padding-block: 0.5rem; }
  .close-up { display: grid; grid-template: auto 1fr auto / minmax(0, 1fr) 12rem; gap: 0.35rem 0.7rem; }
  .close-up :global(.swatch) { grid-row: 1 / 3; height: 100%; min-height: 8rem; contain: size; }
  dl { grid-template-columns: 1fr; }
  .scorch-chart { grid-column: 1 / -1; }
}

@container (max-width: 17rem) {
  .turn { inset: auto 0.3rem 0.3rem; height: 2rem; min-height: 0; padding: 0; font-size: 0.7rem; }
}
