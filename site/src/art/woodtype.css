.wood-type { fill-rule: evenodd; stroke: var(--ink); stroke-width: 5; stroke-linejoin: round; paint-order: stroke; }
.drop-shade { fill: var(--ink); }
.letter { fill: var(--letter-color, var(--gold)); }
