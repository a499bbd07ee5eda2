svg { display: block; width: 100%; }
.wet-day { fill: var(--sky); }
.dry-day { stroke: var(--gold); stroke-width: 2; stroke-linecap: round; animation: appear 0.8s; }
.urgent { color: var(--gold); font-weight: bold; }
