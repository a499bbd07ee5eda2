/* Where each part of the page goes, and how it shrinks, in every size of window. No other sheet
   asks about the window's size. The sections go from large windows to small, and each builds on
   those above it.

   A view's own sheet comes after this one and would win a tie. So a rule here begins with .desk, or
   with the part that it's inside. */

/* A LAPTOP has the map between two columns of notes, which are in the order of app.stet.

   The map is as large as it can be while the whole of it fits in the window. Its size and place
   must follow from the window alone, or it would move under a pointer as the notes change. */
.desk {
  /* These are the viewBox in views/map.stet. */
  --map-width: 690;
  --map-height: 880;

  --narrowest-notes: 270px;
  --gutter: 22px;
  --edge: 20px;
  --beside-map: calc(2 * (var(--narrowest-notes) + var(--gutter) + var(--edge)));

  /* A window that's taller than both the map and the notes has them in its middle. */
  --notes-height: 760px;
  --tallest-map: calc((100vw - var(--beside-map)) * var(--map-height) / var(--map-width));
  --top: max(12px, (100svh - max(var(--notes-height), var(--tallest-map))) / 2);
  --widest-map: calc((100svh - 2 * var(--top)) * var(--map-width) / var(--map-height));

  display: grid;
  grid-template-areas: "left map right";
  grid-template-columns: minmax(var(--narrowest-notes), 1fr) minmax(0, var(--widest-map)) minmax(var(--narrowest-notes), 1fr);
  justify-content: center;
  align-content: start;
  gap: var(--gutter);
  padding: var(--top) var(--edge) 10px;
  background: none;
}

/* Notes that are too long for the window scroll past the map. */
.desk > .middle { grid-area: map; align-self: start; position: sticky; top: var(--top); }
.desk > .left, .desk > .right { display: flex; flex-direction: column; gap: 14px; width: 100%; max-width: 360px; color: var(--mist); }
.desk > .left { grid-area: left; justify-self: end; }
.desk > .right { grid-area: right; }
.desk .wind-notes { display: none; }

/* A SHORT WINDOW has a smaller lens. */
@media (max-height: 760px) {
  .lens .close-up { height: 19dvh; }
  .lens .forecast { min-height: 2.6em; }
}

/* A SHORT WINDOW OR A TABLET has the hand in one row. */
@media (max-height: 760px), (max-width: 1020px) {
  .hand .cards { flex-wrap: nowrap; gap: 7px; max-width: none; }
  .hand .rain-card { flex: 0 1 64px; min-width: 0; padding: 4px 3px 2px; }
  .hand .strength { font-size: 20px; }

  /* Six cards in one row are too narrow for their names. */
  .hand .cards:has(> :nth-child(6)) .name { display: none; }
}

/* A TABLET has the map at the left, and one column of notes beside it. */
@media (max-width: 1020px) {
  .desk {
    --top: 10px;
    --notes-width: 330px;
    grid-template-areas: none;
    grid-template-columns: minmax(0, min(560px, var(--widest-map))) var(--notes-width);
    gap: 8px 16px;
    padding: var(--top) 10px 8px;
  }

  /* The notes run from the top in this order, in which an upright phone's map is 0. Once the year is
     over, there's a report and no news, hand or winds. Only a phone shows the winds' notes. */
  .desk > .left, .desk > .right { display: contents; }
  .desk h1 { order: -3; }
  .desk .calendar { order: -2; }
  .desk .news { order: -1; }
  .desk .report { order: 1; }
  .desk .lens { order: 2; }
  .desk .hand { order: 3; }
  .desk .winds { order: 4; }
  .desk .wind-notes { order: 5; }
  .desk .almanac { order: 6; }
  .desk .toolbar { order: 7; }

  /* The map is beside all eight of those that can show together. */
  .desk > .middle { grid-area: 1 / 1 / span 8; }

  .desk h1 { display: flex; justify-content: center; gap: 12px; }
  .desk h1 .rain, .desk h1 .dry { font-size: 22px; }
  .desk .news { min-height: 2.6em; font-size: 15px; line-height: 1.25; }

  .desk .lens { grid-template-columns: auto 1fr; gap: 3px 10px; padding: 6px 10px; font-size: 14px; }
  .lens .close-up { height: 56px; }
  .lens .reading { justify-items: start; gap: 2px; text-align: left; }
  .lens h2 { font-size: 16px; }
  .lens .chart { grid-column: 1 / -1; grid-template-columns: 1fr; gap: 0; padding: 3px 0; border-width: 1px; font-size: 13px; }
  .lens .chart > div { display: grid; grid-template-columns: 52px 1fr; align-items: center; }
  .lens h3 { margin: 0; font-size: 10px; }
  .lens ul { grid-template-columns: repeat(3, 1fr); }
  .lens .kind { margin-left: 3px; }
  .lens .forecast { grid-column: 1 / -1; min-height: 2.6em; font-size: 14px; }

  .hand .name { display: none; }
  .desk .almanac { margin-block: 8px; }
  .desk .toolbar { margin-top: 0; }
}

/* A PHONE has everything down to the winds on its first screen, in six rows. On its side, it has
   the map to the left of them, and so the third row is empty. The winds' notes, the almanac and the
   toolbar follow in the last three rows, in the tablet's order. */
@media (max-width: 740px), (max-width: 1020px) and (max-height: 500px) {
  .desk {
    --top: 4px;
    --gutter: 8px;
    --edge: 8px;

    /* The notes are at least as wide as a tablet's, and grow to this if the map leaves room. */
    --widest-notes: 436px;

    grid-template-areas:
      "map title days"
      "map news  news"
      "map .     ."
      "map lens  lens"
      "map hand  hand"
      "map winds winds"
      "map .     ."
      "map .     ."
      "map .     .";
    grid-template-columns: min(var(--widest-map), 100% - var(--gutter) - var(--notes-width)) minmax(0, 1fr) auto;
    gap: 4px var(--gutter);
    max-width: calc(var(--widest-map) + var(--gutter) + var(--widest-notes) + 2 * var(--edge));
    margin-inline: auto;
    padding: var(--top) var(--edge) 2px;
  }

  .desk > .middle { grid-area: map; }
  .desk h1 { grid-area: title; }
  .desk .calendar { grid-area: days; }
  .desk .news { grid-area: news; }
  .desk .lens { grid-area: lens; }
  .desk .hand, .desk .report { grid-area: hand; }
  .desk .winds { grid-area: winds; }
  .desk .wind-notes, .desk .almanac, .desk .toolbar { grid-column: title / days; }

  /* This empty box stands in all six rows, so that nothing from below moves up into an empty one. */
  .desk::before { content: ""; grid-row: title / winds; grid-column: title; }

  .desk h1 { align-items: center; justify-content: start; gap: 7px; }
  .desk h1 .rain, .desk h1 .dry { min-width: 0; font-size: 13px; }
  .calendar > svg { display: none; }
  .calendar .caption { gap: 6px; margin: 0; font-size: 14px; white-space: nowrap; }
  .desk .news { height: 3.6em; font-size: 14px; line-height: 1.2; overflow-y: auto; }

  /* The map or the hand would move if the lens's height depended on the tile. */
  .desk .lens { align-content: start; gap: 2px 8px; height: 11.2em; padding: 4px 8px 2px; overflow-y: auto; }
  .lens .close-up { height: 48px; }
  .lens .reading { gap: 1px; }
  .lens .verdict, .lens .forecast { min-height: 2.3em; line-height: 1.15; }
  .lens .chart { padding-block: 2px; line-height: 1.4; }

  .hand .caption { display: none; }
  .hand .cards { padding-top: 8px; }
  .hand .rain-card { grid-template-columns: auto 1fr; align-items: center; flex-basis: 62px; height: 46px; padding: 2px 3px; }
  .hand .rain-card > svg { margin-top: 0; }

  .desk .report { gap: 6px; margin-top: 4px; padding: 8px 10px; font-size: 14px; }
  .report dt, .report .aside { font-size: 14px; }

  /* The winds are a row of small buttons. A gale that's blowing takes the heading's place, so that
     the buttons stay where they are. */
  .desk .winds { display: flex; align-items: center; gap: 4px; height: 40px; padding-bottom: 4px; }
  .winds .caption { flex: none; width: 56px; font-size: 13px; line-height: 1.1; }
  .winds .caption:has(.blowing) strong, .winds .effect { position: absolute; width: 1px; height: 1px; overflow: hidden; clip-path: inset(50%); }
  .winds .blowing { font-weight: bold; color: var(--gold); }
  .winds p { font-size: 13px; line-height: 1.1; }
  .winds .wind { flex-shrink: 1; gap: 4px; min-height: 36px; padding: 0 6px; font-size: 13px; line-height: 1.1; }
  .winds .wind svg { width: 18px; height: 18px; }
  .desk .wind-notes { display: grid; gap: 4px; margin-top: 8px; }
  .wind-notes p { font-style: normal; line-height: 1.25; }
}

/* AN UPRIGHT PHONE has the map in the third row, and so has any window that's too narrow for notes
   beside the map. The map takes what the other five rows leave, so each of them keeps one height. */
@media (max-width: 740px) and (orientation: portrait), (max-width: 559px) {
  .desk {
    /* The map keeps the height that makes it 200px wide, even if that pushes the hand off the
       screen. It has 45% of a taller screen, and on a very short one leaves room for the two rows
       above it. */
    --small-map: 255px;
    --above-map: 90px;
    --shortest-map: clamp(45svh, var(--small-map), 100svh - var(--above-map));

    /* This is about what the other five rows take together. */
    --other-rows: 330px;

    grid-template-areas:
      "title days"
      "news  news"
      "map   map"
      "lens  lens"
      "hand  hand"
      "winds winds";
    grid-template-rows: auto auto minmax(var(--shortest-map), 1fr) auto auto auto;
    grid-template-columns: minmax(0, 1fr) auto;
    max-width: 520px;
    padding-bottom: 8px;
  }

  /* The empty box holds the six rows to the screen's height, or to what a map as wide as the screen
     needs. */
  .desk::before {
    height: calc(100svh - var(--top));
    max-height: calc(100vw * var(--map-height) / var(--map-width) + var(--other-rows));
  }

  .desk > .middle { align-self: stretch; position: static; display: grid; place-items: center; container-type: size; }
  .middle .continent { width: min(100cqw, 100cqh * var(--map-width) / var(--map-height)); }
  .desk h1 .rain, .desk h1 .dry { font-size: min(3.7vw, 22px); }

  /* A SHORT UPRIGHT PHONE has no height to spare, so its winds are a column beside the map. */
  @media (max-height: 739px) {
    .desk { --winds-width: 60px; }
    .desk .winds { grid-area: map; justify-self: end; width: var(--winds-width); }
    .desk > .left:has(.winds) + .middle { margin-right: calc(var(--winds-width) + 6px); }

    .desk .winds { flex-direction: column; align-items: stretch; gap: 6px; height: auto; contain: size; text-align: center; }
    .winds .caption { align-items: center; justify-content: center; width: auto; height: 3.3em; }
    .winds .wind { flex-direction: column; gap: 2px; padding: 5px 0; text-align: center; }
  }
}
