/* The map is as large as it can be while the whole of it fits in the window. Its size and place
   must follow from the window alone, or it would move under a pointer as the notes change. */
.desk {
  --top: max(12px, (100svh - max(760px, (100vw - 624px) * 880 / 690)) / 2);
  --widest-map: calc((100svh - 2 * var(--top)) * 690 / 880);
  display: grid;
  grid-template-columns: minmax(270px, 1fr) minmax(0, var(--widest-map)) minmax(270px, 1fr);
  grid-template-areas: "left middle right";
  justify-content: center;
  align-content: start;
  gap: 22px;
  padding: var(--top) 20px 10px;
  background: none;
}

/* Notes that are too long for the window scroll past the map. */
.middle { grid-area: middle; align-self: start; position: sticky; top: var(--top); }
.left, .right { display: flex; flex-direction: column; gap: 14px; width: 100%; max-width: 360px; color: var(--mist); }
.left { grid-area: left; justify-self: end; }
.right { grid-area: right; }

h1 { display: grid; gap: 6px; margin: 0; }
h1 .rain { font-size: 46px; color: var(--sky); }
h1 .dry { font-size: 33.5px; color: var(--gold); }

.news { min-height: 4.2em; margin: 0; font-size: 17px; font-style: italic; line-height: 1.35; color: white; }

/* A tablet has one column of notes beside the map. The parts set their own order in it. */
@media (max-width: 1020px) {
  .desk { --top: 10px; grid-template-columns: minmax(0, min(560px, var(--widest-map))) 330px; grid-template-areas: none; gap: 8px 16px; padding: var(--top) 10px 8px; }
  .left, .right { display: contents; }
  .middle { grid-area: 1 / 1 / span 8; }
  h1 { display: flex; justify-content: center; gap: 12px; }
  h1 .rain, h1 .dry { font-size: 22px; }
  .news { min-height: 2.6em; font-size: 15px; line-height: 1.25; }
}

/* A phone has everything down to the winds on its first screen, in six rows: the title and the days,
   the news, an upright phone's map, the lens, the hand and the winds. On its side, it has the map
   to the left of them. */
@media (max-width: 740px), (max-width: 1020px) and (max-height: 500px) {
  .desk { --top: 4px; grid-template-columns: min(var(--widest-map), 100% - 338px) minmax(0, 1fr) auto; gap: 4px 8px; max-width: calc(var(--widest-map) + 460px); margin-inline: auto; padding: var(--top) 8px 2px; }
  .desk::before { content: ""; grid-area: 1 / -3 / 7; }
  .left > :global(*), .right > :global(*) { grid-column: -3 / -1; }
  .left > h1 { grid-area: 1 / -3; align-items: center; justify-content: start; gap: 7px; }
  h1 .rain, h1 .dry { min-width: 0; font-size: 13px; }
  .left > :global(.calendar) { grid-area: 1 / -2; }
  .news { grid-row: 2; height: 3.6em; font-size: 14px; line-height: 1.2; overflow-y: auto; }
  .middle { grid-row-end: span 9; }
}

/* On an upright phone, the empty ::before holds those rows to the screen's height. The map takes
   what the others leave, so each of them keeps one height. A window that's too narrow for notes
   beside the map is laid out in the same way. */
@media (max-width: 740px) and (orientation: portrait), (max-width: 559px) {
  .desk { grid-template: auto auto minmax(clamp(45svh, 255px, 100svh - 90px), 1fr) auto auto auto / minmax(0, 1fr) auto; max-width: 520px; padding-bottom: 8px; }
  .desk::before { height: calc(100svh - 4px); max-height: calc(100vw * 880 / 690 + 330px); }
  h1 .rain, h1 .dry { font-size: min(3.7vw, 22px); }
  .middle { grid-area: 3 / 1 / auto / -1; align-self: stretch; position: static; display: grid; place-items: center; container-type: size; }

  @media (max-height: 739px) {
    .left:has(:global(.winds)) + .middle { margin-right: 66px; }
  }
}
