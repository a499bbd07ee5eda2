#!/usr/bin/env node
// Checks that nothing a player does within a year moves or resizes the map, so that a resting
// pointer stays on the tile that it was aimed at. A page test would take too long over this many
// windows.
import assert from "node:assert/strict";
import { play, withFirstContinent } from "./chromium.mjs";

// These run in the page.
function placeOfMap() {
  scrollTo(0, 0);
  const { x, y, width, height } = document.querySelector(".continent").getBoundingClientRect();
  return { x, y, width, height };
}

// Lists the ways of looking that moved the map.
async function lookAbout(references) {
  const place = () => JSON.stringify(document.querySelector(".continent").getBoundingClientRect());
  const tile = ([column, row]) => document.querySelector(`#tile-${row - 1}-${"ABCDEFG".indexOf(column)}`);
  const faults = new Set();
  async function send(what, target, event) {
    const before = place();
    target.dispatchEvent(event);
    await null;
    if (place() !== before) faults.add(what);
  }

  const point = (what, reference) => send(what, tile(reference), new PointerEvent("pointermove", { bubbles: true }));
  for (const where of ["top", "bottom"]) {
    for (const reference of references) {
      scrollTo(0, where === "top" ? 0 : document.body.scrollHeight);
      await point(`pointing, at the page's ${where}`, reference);
    }
    for (const card of document.querySelectorAll(".rain-card")) {
      scrollTo(0, where === "top" ? 0 : document.body.scrollHeight);
      await send(`picking a card, at the page's ${where}`, card, new MouseEvent("click", { bubbles: true }));
    }
  }

  scrollTo(0, 0);
  for (const key of ["ArrowDown", "ArrowUp"]) {
    await send("an arrow", document.activeElement, new KeyboardEvent("keydown", { key, bubbles: true, cancelable: true }));
  }
  return [...faults];
}

const wayNorth = "3A1 2B1 1B2 5C3 3B3 1C2 6D3 3D4 1E5 8D5 7C6 4D7 3C8 2C9 7D9".split(" ");
const widths = [360, 540, 640, 741, 1020, 1021, 1120, 1600];

// The heights are less than a line of text apart, so some window is on the point of scrolling.
const heights = Array.from({ length: 30 }, (_, at) => 320 + 17 * at);

await withFirstContinent(async tab => {
  const resize = (width, height) =>
    tab.send("Emulation.setDeviceMetricsOverride", { width, height, deviceScaleFactor: 1, mobile: false });
  const faults = {};
  const blame = (what, width, height) => (faults[what] ??= []).push(`${width}x${height}`);

  // Only the layout matters, and painting it would take most of the time.
  await tab.run(() => { document.body.style.opacity = 0; });

  // The lens has least to say of A1, and most of B2, which has a well.
  for (const move of [...wayNorth, "#mountains", ".report button", "7B1"]) await tab.run(play, move);
  for (const width of widths) {
    for (const height of heights) {
      await resize(width, height);
      for (const what of await tab.run(lookAbout, ["B2", "A1", "B2"])) blame(what, width, height);
    }
  }
  assert.equal(await tab.run(() => document.querySelector("#days").textContent), "13 days left");

  // These bring six cards, every wind, a gale that's blowing, a refusal and the longest news.
  const places = new Map();
  for (const move of ["5B2", "6B3", "#wind-gale", "#mountains", "2C3"]) {
    await tab.run(play, move);
    for (const width of widths) {
      for (const height of [360, 640, 800]) {
        await resize(width, height);
        const [size, place] = [`${width}x${height}`, JSON.stringify(await tab.run(placeOfMap))];
        if (place !== (places.get(size) ?? place)) blame("a move", width, height);
        places.set(size, place);
      }
    }
  }

  assert.deepEqual(Object.entries(faults).map(([what, sizes]) => `${what}: ${sizes.length} windows, such as ${sizes[0]}`), []);
});
