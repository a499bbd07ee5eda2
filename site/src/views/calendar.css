svg { display: block; width: 100%; }
.wet-day { fill: var(--sky); }
.dry-day { stroke: var(--gold); stroke-width: 2; stroke-linecap: round; animation: appear 0.8s; }
.urgent { color: var(--gold); font-weight: bold; }

@media (max-width: 740px), (max-width: 1020px) and (max-height: 500px) {
  svg { display: none; }
  .caption { gap: 6px; margin: 0; font-size: 14px; white-space: nowrap; }
}
