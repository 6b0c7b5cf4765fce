path { stroke-linejoin: round; }
.puckers { fill: #5a4a3a; opacity: 0.2; }
.ridge { fill: none; stroke: var(--linen); }
.chalk { stroke: var(--ink); }
.light { fill: white; stroke: none; opacity: 0.3; }
.singe { stroke-width: 9; opacity: 0.3; }
.burn { stroke: #6b421c; stroke-width: 0.7; }

.steam-holes {
  fill: none;
  stroke: var(--linen);
  stroke-width: 4;
  stroke-dasharray: 0 12;
  stroke-linecap: round;
  opacity: 0.7;
}
