.winds { display: grid; gap: 6px; }
.caption, p { margin: 0; }
p { font-size: 15px; font-style: italic; }

.wind {
  display: flex;
  align-items: center;
  justify-content: start;
  gap: 10px;
  padding: 5px 10px;
  border: 2px solid color-mix(in srgb, var(--sky) 40%, transparent);
  border-radius: 9px 7px 10px 8px;
  background: #ffffff10;
  color: var(--mist);
  font-size: 15px;
  line-height: 1.2;
  text-align: left;
  cursor: pointer;
  animation: appear 0.8s;
}

.wind:hover { border-color: var(--sky); background: #ffffff20; }
.wind :global(svg) { flex: none; width: 24px; height: 24px; color: var(--sky); }
strong { color: white; }
.wind-notes { display: none; }

@media (max-width: 1020px) {
  .winds { order: 3; }
}

/* A phone has a row of small buttons under the hand. A gale that's blowing takes the heading's
   place, so that the buttons stay where they are. */
@media (max-width: 740px), (max-width: 1020px) and (max-height: 500px) {
  .winds { grid-row: 6; display: flex; align-items: center; gap: 4px; height: 40px; padding-bottom: 4px; }
  .caption { flex: none; width: 56px; font-size: 13px; line-height: 1.1; }
  .caption:has(.blowing) strong, .effect { position: absolute; width: 1px; height: 1px; overflow: hidden; clip-path: inset(50%); }
  .blowing { font-weight: bold; color: var(--gold); }
  .winds p { font-size: 13px; line-height: 1.1; }
  .wind { flex-shrink: 1; gap: 4px; min-height: 36px; padding: 0 6px; font-size: 13px; line-height: 1.1; }
  .wind :global(svg) { width: 18px; height: 18px; }
  .wind-notes { order: 3; display: grid; gap: 4px; margin-top: 8px; }
  .wind-notes p { font-style: normal; line-height: 1.25; }
}

/* A short upright phone has no height to spare, but has room beside the map. */
@media (max-width: 740px) and (orientation: portrait), (max-width: 559px) {
  @media (max-height: 739px) {
    .winds { grid-row: 3; justify-self: end; flex-direction: column; align-items: stretch; gap: 6px; width: 60px; height: auto; contain: size; text-align: center; }
    .caption { align-items: center; justify-content: center; width: auto; height: 3.3em; }
    .wind { flex-direction: column; gap: 2px; padding: 5px 0; text-align: center; }
  }
}
