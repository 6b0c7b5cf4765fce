.circus-ring { display: block; width: 100%; height: 100%; background: #e9b23c; }
.rays { fill: #f3c95d; }
.halo { fill: #f9df92; opacity: 0.6; }
.curb { stroke: var(--red); stroke-width: 30; }
.curb-stars { stroke: var(--gold); stroke-width: 9; stroke-dasharray: 0 35; stroke-linecap: round; }
.sawdust { fill: #c98f45; }
.spotlight { fill: #efcb86; }
