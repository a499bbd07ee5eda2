.cards { display: flex; flex-wrap: wrap; justify-content: center; gap: 12px 10px; max-width: 290px; margin-inline: auto; padding-top: 12px; }

.rain-card {
  display: grid;
  gap: 0;
  width: 82px;
  padding: 7px 7px 4px;
  border: 3px solid var(--black);
  border-radius: 10px 8px 11px 7px;
  background: var(--paper);
  color: var(--black);
  box-shadow: 0 3px 8px #0006;
  rotate: -2deg;
  cursor: pointer;
  transition: translate 0.15s, box-shadow 0.15s;
}

.rain-card:nth-child(even) { rotate: 1.5deg; }
.rain-card:hover { translate: 0 -3px; }
.rain-card[aria-pressed="true"] { translate: 0 -6px; background: white; box-shadow: 0 0 0 4px var(--sky), 0 8px 18px #0008; }
.rain-card:focus-visible { outline: 3px solid var(--gold); outline-offset: 4px; }
.rain-card > svg { width: 100%; margin-top: -6px; animation: rise 0.8s ease-out; }
.strength { font-size: 24px; }
.name { font-size: 13px; font-style: italic; line-height: 1.2; text-align: center; }

@keyframes rise { from { opacity: 0; translate: 0 16px; } }
