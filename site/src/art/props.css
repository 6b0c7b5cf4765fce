.steam { fill: none; stroke: white; stroke-width: 3.5; opacity: 0.75; }
.handle { fill: none; stroke-width: 7; }
.metal { fill: #3c4048; }
.shine { stroke: #9aa2b0; }
.brass { fill: var(--gold); stroke-width: 2; }
.rope { stroke: #6b421c; stroke-width: 5; }
.velvet { fill: #1f5a4c; }
.braid { fill: none; stroke: var(--gold); }
