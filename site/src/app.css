/* The map is as large as it can be while the whole of it fits in the window. */
.desk {
  display: grid;
  grid-template-columns: minmax(270px, 1fr) minmax(0, max(440px, (100dvh - 24px) * 690 / 880)) minmax(270px, 1fr);
  grid-template-areas: "left middle right";
  justify-content: center;
  align-content: center;
  gap: 22px;
  min-height: 100dvh;
  padding: 12px 20px;
  background: none;
}

.middle { grid-area: middle; align-self: start; }
.left, .right { display: flex; flex-direction: column; gap: 14px; width: 100%; max-width: 360px; color: var(--mist); }
.left { grid-area: left; justify-self: end; }
.right { grid-area: right; }

h1 { display: grid; gap: 6px; margin: 0; }
h1 .rain { font-size: 46px; color: #7cc8ff; }
h1 .dry { font-size: 33.5px; color: var(--gold); }

.news { min-height: 4.2em; margin: 0; font-size: 17px; font-style: italic; line-height: 1.35; color: white; }

/* A tablet has one column of notes beside the map. The parts set their own order in it. */
@media (max-width: 1020px) {
  .desk { grid-template-columns: minmax(0, 560px) 330px; grid-template-areas: none; gap: 8px 16px; align-content: start; padding: 10px; }
  .left, .right { display: contents; }
  .middle { grid-area: 1 / 1 / span 8; }
  h1 { display: flex; justify-content: center; gap: 12px; }
  h1 .rain, h1 .dry { font-size: 22px; }
  .news { min-height: 2.6em; font-size: 15px; line-height: 1.25; }
}

@media (max-width: 740px) {
  .desk { display: flex; flex-direction: column; justify-content: start; max-width: 520px; margin-inline: auto; padding: 8px; }
  .middle { align-self: stretch; }
}

/* An upright phone has everything down to the hand on its first screen. The empty ::before holds
   those rows to the screen's height, and the map takes what the others leave. */
@media (max-width: 740px) and (orientation: portrait) {
  .desk { display: grid; grid-template: auto auto minmax(45svh, 1fr) auto auto / auto minmax(0, 1fr); gap: 4px 8px; padding-top: 4px; }
  .desk::before { content: ""; grid-area: 1 / 1 / 6; height: calc(100svh - 4px); max-height: calc(100vw * 880 / 690 + 280px); }
  .left > :global(*), .right > :global(*) { grid-column: 1 / -1; }
  .left > h1 { grid-area: 1 / 1; align-items: center; gap: 7px; }
  h1 .rain, h1 .dry { font-size: min(3.7vw, 22px); }
  .left > :global(.calendar) { grid-area: 1 / 2; }
  .news { grid-row: 2; min-height: 2.4em; font-size: 14px; line-height: 1.2; }
  .middle { grid-area: 3 / 1 / auto / -1; display: grid; place-items: center; container-type: size; }
}
