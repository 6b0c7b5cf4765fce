.cameo {
  width: 3.2rem;
  border: 2px solid var(--ink);
  border-radius: 50%;
  background: #bcd6cc;
  fill: var(--ink);
  stroke: var(--ink);
  stroke-width: 1.3;
  stroke-linecap: round;
  stroke-linejoin: round;
}

.eyes { stroke-width: 3.2; }
.skin { fill: var(--skin); }
.white { fill: white; }
.gold { fill: var(--gold); }
.red { fill: #d6303a; }
.navy { fill: var(--navy); }
.mane { fill: #a25a1d; stroke: #a25a1d; stroke-width: 9; stroke-dasharray: 0 8; }
