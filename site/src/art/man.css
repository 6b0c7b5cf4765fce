.man { stroke: var(--ink); stroke-width: 2.5; stroke-linejoin: round; stroke-linecap: round; }
.linen { fill: var(--linen); }
.rumpled { fill: #f1ead8; }
.skin { fill: var(--skin); }
.trunks { fill: var(--navy); }
.slipper { fill: var(--ink); }
.seam { stroke: #b9ab92; stroke-width: 1.5; }
.buttons { stroke: #b9ab92; stroke-width: 6; stroke-dasharray: 0 24; }
.wrist-edge { stroke-width: 19; }
.wrist { stroke: var(--skin); stroke-width: 14; }
.hose-edge { fill: none; stroke-width: 31; }
.hose { fill: none; stroke: var(--paper); stroke-width: 26; }
.stripes { stroke: var(--red); stroke-dasharray: 11 11; stroke-linecap: butt; }
.untouchable { pointer-events: none; }
.ring { fill: none; stroke: var(--pencil); stroke-width: 5; }
