.pose-name { font-weight: bold; white-space: nowrap; }

.pose-name i {
  display: inline-block;
  width: 0.72em;
  height: 0.72em;
  margin-right: 0.35em;
  border: 1px solid var(--ink);
  rotate: 45deg;
}

@media (forced-colors: active) {
  .pose-name i { forced-color-adjust: none; border-color: CanvasText; }
}

.warning { display: inline-flex; align-items: center; gap: 0.25em; padding: 0 0.35em; border-radius: 2px; background: var(--red); color: var(--linen); font: bold 0.7rem / 1.05rem var(--slab); white-space: nowrap; }
.warning :global(svg) { width: 1.1em; height: 1.1em; }

.stage { container-type: inline-size; position: relative; overflow: hidden; border: 2px solid var(--ink); box-shadow: var(--shadow); }
.stage > :global(svg) { position: absolute; inset: 0; }

.quip {
  position: absolute;
  top: 5%;
  left: 61%;
  max-width: 37%;
  margin: 0;
  padding: 0.35rem 0.8rem;
  border: 2px solid var(--ink);
  border-radius: 1rem 1rem 1rem 0;
  background: var(--linen);
  font-style: italic;
  line-height: 1.15;
  pointer-events: none;
  transform-origin: bottom left;
  animation: speak 0.2s ease-out;
}

@keyframes speak { from { scale: 0.6; opacity: 0; } }

.rosette { flex: none; width: var(--rosette-size, 2rem); }
.seal-gold { color: #eab226; }
.seal-silver { color: #b9bfc7; }
.seal-bronze { color: #c07a45; }
.ribbon { fill: var(--navy); }
.frill { fill: currentColor; stroke: currentColor; stroke-width: 10; stroke-dasharray: 0 8.25; stroke-linecap: round; }
.boss { fill: #fff5; stroke: var(--ink); }
.emblem { fill: var(--ink); }

/* A small stage has no room beside his head. */
@container (max-width: 17rem) {
  .quip { top: 1.9rem; right: 2%; left: auto; max-width: none; padding: 0.1rem 0.5rem; font-size: 0.8rem; }
}
