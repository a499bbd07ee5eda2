h1 { display: grid; gap: 6px; margin: 0; }
h1 .rain { font-size: 46px; color: var(--sky); }
h1 .dry { font-size: 33.5px; color: var(--gold); }

.news { min-height: 4.2em; margin: 0; font-size: 17px; font-style: italic; line-height: 1.35; color: white; }
