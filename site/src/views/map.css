.continent {
  display: block;
  width: 100%;
  border-radius: 6px;
  background: linear-gradient(#f7e6c4, var(--paper) 30%);
  box-shadow: var(--lifted);
  user-select: none;
  touch-action: manipulation;
  -webkit-tap-highlight-color: transparent;
}

.undrawn { fill: none; stroke: #d8cbb0; stroke-width: 1.2; stroke-dasharray: 5 5; }

.in-reach { cursor: pointer; }
.tile { outline: none; transition: opacity 0.6s; animation: appear 0.3s backwards; }
.tile.far { --ground: #f3ecdc; opacity: 0.8; }
.goal { outline: none; }
.goal.in-reach { --rock: #a9dbff; animation: beckon 0.9s infinite alternate; }
.goal.reached { --rock: #8fc98a; }

@keyframes beckon { to { filter: drop-shadow(0 0 10px var(--water)); } }

.lens-ring, .mountain-ring { fill: none; stroke: var(--water); stroke-width: 4; stroke-linejoin: round; pointer-events: none; }
.mountain-ring { stroke-width: 6; }

.route { fill: none; stroke-dasharray: 0 14; stroke-linecap: round; pointer-events: none; animation: appear 1.5s 0.5s backwards; }
.route .rim { stroke: white; stroke-width: 11; }
.route .dots { stroke: #1f6aa5; stroke-width: 7; }

/* Blue dots would be lost beside the river. */
:global(.river) ~ .route .dots { stroke: #d9261e; stroke-width: 8; }

.river-pots { pointer-events: none; animation: appear 0.8s 1.2s backwards; }

.banner { fill: none; stroke: white; stroke-width: 1.7; stroke-linecap: round; stroke-linejoin: round; animation: appear 0.6s; }
.banner rect { fill: #1f6aa5; stroke: var(--black); stroke-width: 3; }
.sign { fill: none; stroke-width: 1.6; stroke-linecap: round; stroke-linejoin: round; }
.sign rect { stroke: var(--black); stroke-width: 3; }

.touch-hint { display: none; fill: var(--night); font-size: 26px; font-style: italic; text-anchor: middle; }
@media (hover: none) { .touch-hint { display: inline; } }
