.lens { display: grid; gap: 8px; }
.close-up { justify-self: center; height: clamp(110px, 25dvh, 260px); overflow: visible; --creep-time: 0.5s; --creep-delay: 0s; }
.reading { display: grid; justify-items: center; align-content: start; gap: 5px; text-align: center; }
h2 { margin: 0; font-size: 22px; }
p { margin: 0; line-height: 1.3; }
.verdict { min-height: 2.6em; }
.forecast { min-height: 3.9em; font-size: 15px; font-style: italic; color: var(--pencil); }

.chart { display: grid; grid-template-columns: 1fr 1fr; gap: 8px; padding: 6px 0 8px; border-block: 2px solid var(--black); }
h3 { margin: 0 0 2px; font-size: 13px; letter-spacing: 0.08em; text-transform: uppercase; }
ul { display: grid; gap: 3px; margin: 0; padding: 0; list-style: none; }
li { display: flex; align-items: center; margin: 0; white-space: nowrap; }
.kind { margin-left: 6px; }
.possible .kind { font-weight: bold; }
li:not(.possible) .kind { color: var(--pencil); text-decoration: line-through; }
li:not(.possible) :global(.swatch) { opacity: 0.5; }

@media (max-height: 760px) {
  .close-up { height: 19dvh; }
  .forecast { min-height: 2.6em; }
}

@media (max-width: 1020px) {
  .lens { order: 1; grid-template-columns: auto 1fr; gap: 3px 10px; padding: 6px 10px; font-size: 14px; }
  .close-up { height: 56px; }
  .reading { justify-items: start; gap: 2px; text-align: left; }
  h2 { font-size: 16px; }
  .chart { grid-column: 1 / -1; grid-template-columns: 1fr; gap: 0; padding: 3px 0; border-width: 1px; font-size: 13px; }
  .forecast { grid-column: 1 / -1; min-height: 2.6em; font-size: 14px; }
  .chart > div { display: grid; grid-template-columns: 52px 1fr; align-items: center; }
  h3 { margin: 0; font-size: 10px; }
  ul { grid-template-columns: repeat(3, 1fr); }
  .kind { margin-left: 3px; }
}

/* On a phone, the map or the hand would move if this height depended on the tile. */
@media (max-width: 740px), (max-width: 1020px) and (max-height: 500px) {
  .lens { grid-row: 4; align-content: start; gap: 2px 8px; height: 11.2em; padding: 4px 8px 2px; overflow-y: auto; }
  .close-up { height: 48px; }
  .reading { gap: 1px; }
  p { line-height: 1.15; }
  .verdict, .forecast { min-height: 2.3em; }
  .chart { padding-block: 2px; line-height: 1.4; }
}
