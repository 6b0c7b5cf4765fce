.swatch { display: block; width: 100%; text-anchor: middle; }
.cloth { fill: var(--linen); stroke: var(--ink); stroke-width: 1.5; }
.stitches { fill: none; stroke: #c9bb9f; stroke-dasharray: 5 4; }
.aside { fill: var(--faded-ink); font-size: 18px; font-style: italic; }
.tag rect { fill: white; stroke-width: 2.5; }
.tag text { fill: var(--ink); font-size: 14px; font-weight: bold; }
.covered .cloth { fill: #1f5a4c; }
.covered .aside, .brass { fill: var(--gold); }
