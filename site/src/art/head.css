.skin { fill: var(--skin); }
.hair { fill: var(--ink); stroke-width: 1; }
.cheek { fill: #e2836c; stroke: none; opacity: 0.5; }
.eye { fill: white; stroke-width: 1.5; }
.line { fill: none; stroke-width: 2; }
