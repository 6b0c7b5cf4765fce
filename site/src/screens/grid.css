/* The squares share the width, and the rows share the caller's --rows-height. */
.ruling { width: 100%; margin: 0; border: 0; border-collapse: collapse; table-layout: fixed; background: none; font-size: 0.85rem; }
.ruling :is(tr, th, td) { height: auto; padding: 0; border: 0; background: none; color: var(--ink); font-size: inherit; line-height: 1; vertical-align: middle; }
.ruling thead td { width: 6.6em; }
.ruling thead th { padding-bottom: 3px; text-align: center; }
.ruling tbody th { padding-left: 2px; text-align: left; }
.ruling tbody td { border: 1px solid var(--faded-ink); background: var(--linen); }

/* The places are numbered as the cards are. */
thead span { display: inline-block; width: 1.5em; border-radius: 50%; background: var(--red); color: var(--paper); font: bold 0.85em / 1.5em var(--slab); }

button { display: block; width: 100%; padding: 0; border-radius: 0; cursor: pointer; touch-action: manipulation; }
button:focus-visible { position: relative; z-index: 1; outline: 3px solid var(--ink); outline-offset: 0; }

.square { position: relative; display: block; height: min(var(--rows-height) / var(--rows), 3rem); }
.square svg { display: block; width: 100%; height: 100%; }
.crossed { background: #efe4c8; }
.cross { fill: none; stroke: var(--navy); stroke-width: 1.8; stroke-linecap: round; }
.ring { fill: none; stroke: var(--pencil); stroke-width: 2.2; stroke-linecap: round; }
.chalk { stroke: var(--ink); stroke-width: 1.2; }

@media (hover: hover) {
  button:hover .square { background: #dfeaff; }
  .ruling tbody tr:has(button:hover) th { color: var(--pencil); }
}

/* A high-contrast theme recolors the squares, but not what's drawn in them. */
@media (forced-colors: active) {
  .cross { stroke: CanvasText; }
}
