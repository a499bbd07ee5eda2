/* The map is as large as it can be while the whole of it fits in the window. */
.desk {
  display: grid;
  grid-template-columns: minmax(270px, 1fr) minmax(0, max(440px, (100dvh - 24px) * 690 / 880)) minmax(270px, 1fr);
  grid-template-areas: "left middle right";
  justify-content: center;
  align-content: center;
  gap: 22px;
  min-height: 100dvh;
  padding: 12px 20px;
  background: none;
}

.middle { grid-area: middle; align-self: center; }
.left, .right { display: flex; flex-direction: column; gap: 14px; width: 100%; max-width: 360px; color: var(--mist); }
.left { grid-area: left; justify-self: end; }
.right { grid-area: right; }

h1 { display: grid; gap: 6px; margin: 0; }
h1 .rain { font-size: 46px; color: #7cc8ff; }
h1 .dry { font-size: 33.5px; color: var(--gold); }

.news { min-height: 4.2em; margin: 0; font-size: 17px; font-style: italic; line-height: 1.35; color: white; }
