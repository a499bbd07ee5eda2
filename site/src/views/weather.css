.rainfall, .pen { pointer-events: none; }

.cloud { opacity: 0; translate: 0 -66px; scale: 1.6; animation: pass-over 1.2s; }
.streak { opacity: 0; stroke: var(--water); stroke-width: 3; stroke-linecap: round; animation: fall 0.35s linear 2; }

@keyframes pass-over {
  from { translate: 0 -30px; scale: 0.8; }
  15%, 70% { opacity: 1; translate: 0 -66px; scale: 1.6; }
  to { translate: 0 -100px; scale: 1; }
}

@keyframes fall {
  from, 80% { opacity: 1; }
  to { translate: -10px 62px; }
}

/* A mirage looms, its people turn round, the scenery washes away, and their faces go last. */
.dissolving { scale: 2.6; pointer-events: auto; animation: loom 3.8s ease-in-out both; }
.dissolving :global(.hair) { transform-box: fill-box; transform-origin: right; animation: turn-round 0.6s 1.1s both; }
.dissolving :global(.eyes) { animation: look-out 0.6s 1.1s both; }
.dissolving :global(.scenery) { animation: wash-away 1.2s 1.5s ease-in both; }
.dissolving :global(.edge), .dissolving :global(.stain), .dissolving :global(.mark) { animation: vanish 1.2s 1.5s both; }
.dissolving :global(.coat), .dissolving :global(.arms) { animation: wash-away 1s 2.3s ease-in both; }
.dissolving :global(.face) { animation: vanish 0.6s 2.9s both; }
.dissolving :global(.ground) { filter: drop-shadow(0 1px 3px #0008); animation: parch 1.5s 1.5s both; }

@keyframes loom {
  from, 12% { scale: 1; translate: 0 0; }
  28%, 88% { scale: 2.6; translate: var(--east) var(--south); opacity: 1; }
  to { translate: var(--east) var(--south); opacity: 0; }
}

@keyframes turn-round { to { scale: 0 0.8; } }
@keyframes look-out { from { translate: -2px 0; } }
@keyframes wash-away { to { opacity: 0; translate: 0 6px; scale: 1 1.25; filter: blur(1.5px); } }
@keyframes vanish { to { opacity: 0; } }
@keyframes parch { to { fill: #f1ddb2; } }

.pen { translate: 400px -68px; rotate: -5deg; stroke: var(--black); stroke-width: 3; stroke-linejoin: round; filter: drop-shadow(2px 6px 3px #0005); animation: draw-row 2s linear; }
.pen.finished { opacity: 0; }
.nib, .barrel { fill: var(--black); }
.collar { fill: #d9d2c4; }
.band { fill: var(--gold); }
.brand-name { fill: none; stroke-width: 1.7; stroke-linecap: round; }

@keyframes draw-row {
  from { translate: 400px 7px; rotate: -5deg; opacity: 1; }
  15% { translate: 40px 20px; rotate: -50deg; }
  24% { translate: 150px -35px; }
  33% { translate: 230px 25px; }
  42% { translate: 330px -35px; }
  51% { translate: 420px 25px; }
  60% { translate: 520px -35px; }
  69% { translate: 620px 20px; rotate: -55deg; opacity: 1; }
}

.monsoon { pointer-events: none; }
.monsoon .streak { animation-duration: 0.5s; animation-iteration-count: 7; }
.settled-cloud { animation: appear 1s; }
