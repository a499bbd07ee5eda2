svg { display: block; width: 100%; }
.wet-day { fill: #7cc8ff; }
.dry-day { stroke: var(--gold); stroke-width: 2; stroke-linecap: round; animation: appear 0.8s; }
.urgent { color: var(--gold); font-weight: bold; }

@media (max-width: 740px) {
  svg { display: none; }
  .caption { margin-bottom: -4px; }
}

@media (max-width: 740px) and (orientation: portrait), (max-width: 559px) {
  .caption { flex-wrap: wrap; justify-content: end; gap: 0 6px; margin: 0; font-size: 14px; }
}
