.swatch {
  display: block;
  width: 100%;
  border: 1.5px solid var(--ink);
  outline: 1px dashed #c9bb9f;
  outline-offset: -7px;
  background: var(--linen);
  text-anchor: middle;
}

.aside { fill: var(--faded-ink); font-size: 18px; font-style: italic; }
.tag rect { fill: white; stroke-width: 2.5; }
.tag text { fill: var(--ink); font-size: 14px; font-weight: bold; }
.covered { background: #1f5a4c; }
.covered .aside, .brass { fill: var(--gold); }
