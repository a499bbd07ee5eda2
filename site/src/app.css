/* The map is as large as it can be while the whole of it fits in the window. */
.desk {
  display: grid;
  grid-template-columns: minmax(270px, 1fr) minmax(0, max(440px, (100dvh - 24px) * 690 / 880)) minmax(270px, 1fr);
  grid-template-areas: "left middle right";
  justify-content: center;
  align-content: center;
  gap: 22px;
  min-height: 100dvh;
  padding: 12px 20px;
  background: none;
}

.middle { grid-area: middle; align-self: start; }
.left, .right { display: flex; flex-direction: column; gap: 14px; width: 100%; max-width: 360px; color: var(--mist); }
.left { grid-area: left; justify-self: end; }
.right { grid-area: right; }

h1 { display: grid; gap: 6px; margin: 0; }
h1 .rain { font-size: 46px; color: #7cc8ff; }
h1 .dry { font-size: 33.5px; color: var(--gold); }

.news { min-height: 4.2em; margin: 0; font-size: 17px; font-style: italic; line-height: 1.35; color: white; }

/* A tablet has one column of notes beside the map. The parts set their own order in it. */
@media (max-width: 1020px) {
  .desk { grid-template-columns: minmax(0, 560px) 330px; grid-template-areas: none; gap: 8px 16px; align-content: start; padding: 10px; }
  .left, .right { display: contents; }
  .middle { grid-area: 1 / 1 / span 8; }
  h1 { display: flex; justify-content: center; gap: 12px; }
  h1 .rain, h1 .dry { font-size: 22px; }
  .news { min-height: 2.6em; font-size: 15px; line-height: 1.25; }
}

@media (max-width: 740px) {
  .desk { display: flex; flex-direction: column; justify-content: start; max-width: 520px; margin-inline: auto; padding: 8px; }
  .middle { align-self: stretch; }
}
