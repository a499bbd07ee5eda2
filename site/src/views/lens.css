.lens { display: grid; gap: 8px; }
.close-up { justify-self: center; height: clamp(110px, 25dvh, 260px); overflow: visible; --creep-time: 0.5s; --creep-delay: 0s; }
.reading { display: grid; justify-items: center; align-content: start; gap: 5px; text-align: center; }
h2 { margin: 0; font-size: 22px; }
p { margin: 0; line-height: 1.3; }
.verdict { min-height: 2.6em; }
.forecast { min-height: 3.9em; font-size: 15px; font-style: italic; color: var(--pencil); }

.chart { display: grid; grid-template-columns: 1fr 1fr; gap: 8px; padding: 6px 0 8px; border-block: 2px solid var(--black); }
h3 { margin: 0 0 2px; font-size: 13px; letter-spacing: 0.08em; text-transform: uppercase; }
ul { display: grid; gap: 3px; margin: 0; padding: 0; list-style: none; }
li { display: flex; align-items: center; margin: 0; white-space: nowrap; }
.kind { margin-left: 6px; }
.possible .kind { font-weight: bold; }
li:not(.possible) .kind { color: var(--pencil); text-decoration: line-through; }
li:not(.possible) :global(.swatch) { opacity: 0.5; }
