@import "stet/look";

@palette { color: #a81c22; gray: warm }

/* A poster is printed once, so it has no dark mode. */
:root {
  color-scheme: only light;
  --red: #a81c22;
  --deep-red: #6d0f16;
  --gold: #f0bd45;
  --paper: #f8ebc9;
  --linen: #fffdf6;
  --ink: #2a1712;
  --faded-ink: #6a4c38;
  --navy: #22345c;
  --pencil: #1558d6;
  --skin: #f1c29c;
  --ring: var(--ink);
  --shadow: 3px 3px 0 #3d070c;
  --radius: 3px;
  --font-sans: "Iowan Old Style", "Palatino Linotype", Palatino, Georgia, "Liberation Serif", serif;
  --slab: Rockwell, "Rockwell Nova", Superclarendon, "DejaVu Serif", Georgia, serif;
  --font-size: 16px;
  --signposts-height: 3.3rem;
}

/* What's scrolled into view stops short of the bar. */
:root:has(.signposts) { scroll-padding-bottom: calc(var(--signposts-height) + 0.5rem); }

/* And it leaves room for the focus's ring. */
:focus { scroll-margin: 0.4rem; }

body {
  min-height: 100dvh;
  background: repeating-linear-gradient(90deg, var(--red) 0 4rem, #99171e 4rem 8rem);
  color: var(--ink);
  line-height: 1.3;
}

.hoarding {
  display: flex;
  flex-direction: column;
  gap: 0.6rem;
  max-width: 96rem;
  min-height: min(100dvh, 62rem);
  margin: auto;
  padding: 0.6rem min(1rem, 2vw) 1rem;
}

/* The focus is ringed in ink, except on the red. */
.poster, .masthead { --ring: var(--paper); }

/* A piece of the assessor's paperwork. */
.sheet {
  display: flex;
  flex-direction: column;
  gap: 0.5rem;
  padding: 0.75rem 0.9rem;
  border: 2px solid var(--ink);
  background: var(--paper);
  box-shadow: var(--shadow);
}

.sheet p { margin: 0; }

h1, h2, h3 { font-family: var(--slab); }

h2 {
  margin: 0;
  color: var(--red);
  font-size: 0.88rem;
  font-weight: bold;
  letter-spacing: 0.08em;
  text-transform: uppercase;
}

button:where(:not([role="tab"], .plain, .link, .sortable-handle)), .button {
  border: 2px solid var(--ink);
  background: var(--paper);
  box-shadow: 2px 2px 0 var(--ink);
  color: var(--ink);
  font: bold 0.82rem var(--slab);

  &:hover { background: var(--linen); }
  &:active { box-shadow: none; translate: 2px 2px; }
  &.primary { background: var(--gold); letter-spacing: 0.04em; text-transform: uppercase; }
  &.primary:hover { background: #ffd96e; }

  /* It can still have the focus, so it isn't faded, which would fade its ring too. */
  &[aria-disabled="true"] { border-color: #a58d69; background: none; box-shadow: none; color: #85704f; opacity: 1; translate: none; }
}

.panel-tabs { display: flex; flex: none; flex-wrap: wrap; gap: 3px; overflow: visible; border: 0; box-shadow: none; }

.panel-tabs [role="tab"] {
  flex: auto;
  height: auto;
  min-height: 1.7rem;
  padding: 0 0.45rem;
  border: 1px solid var(--faded-ink);
  border-radius: 2px;
  outline-offset: 1px;
  box-shadow: none;
  color: var(--ink);
  font-size: 0.92rem;

  &[aria-selected="true"] { border-color: var(--pencil); background: var(--pencil); color: white; }
}

@media (prefers-reduced-motion: reduce) {
  * { animation: none !important; }
}

/* The row of --count poses. While they can be dragged, extra/sortable draws the list and the handles.
   Every place is the same size, whichever card is in it, so that none moves under a dragged card. */
ul.cards {
  display: grid;
  grid-template-columns: repeat(auto-fit, minmax(6.5rem, 1fr));
  grid-auto-rows: 1fr;
  align-items: stretch;
  gap: 0.45rem;
  width: min(100%, var(--count) * (19rem + 0.45rem) - 0.45rem);
  margin: 0 auto;
  padding: 0;
  list-style: none;

  > li {
    container-type: inline-size;
    margin: 0;
    padding: 0;
    border: 0;
  }

  /* extra/sortable fixes a lifted card to the window. */
  > li:not(.lifted) { position: relative; }

  /* It measures a card and its gap at the lift, and the window may change shape after that.
     A dragged card keeps its size, or it could shrink from under the pointer. */
  @supports (width: anchor-size(width)) {
    > .sortable-gap { anchor-name: --gap; width: auto !important; min-height: 100%; }
    &:not(.dragging) > .lifted { width: anchor-size(--gap width); height: anchor-size(--gap height); }
  }

  .sortable-handle { position: absolute; top: 0.45rem; right: 0.15rem; z-index: 1; }

  /* A high-contrast theme leaves a handle's colors alone, and on a narrow card it lies over the picture. */
  @media (forced-colors: active) {
    .sortable-handle {
      outline-color: CanvasText;
      background-color: Canvas;
      background-image: radial-gradient(circle, CanvasText 1.5px, transparent 2px);
    }
  }
}
