#!/usr/bin/env node
// Checks that nobody rains on a tile without first seeing it under the lens. A page test has a
// mouse and fingers, but no stylus.
import assert from "node:assert/strict";
import { withFirstContinent } from "./chromium.mjs";

// These two run in the page.
function middleOf(id) {
  const tile = document.getElementById(id);
  tile.scrollIntoView({ block: "center" });
  const { x, y, width, height } = tile.getBoundingClientRect();
  return { x: x + width / 2, y: y + height / 2 };
}

async function readPage() {
  await new Promise(requestAnimationFrame);
  const text = selector => document.querySelector(selector).textContent;
  return { days: text("#days"), lens: text(".possible .kind") };
}

async function press(tab, point, pointerType) {
  for (const type of ["mousePressed", "mouseReleased"]) {
    await tab.send("Input.dispatchMouseEvent", { type, ...point, pointerType, button: "left", clickCount: 1 });
  }
}

await withFirstContinent(async tab => {
  const falseForest = await tab.run(middleOf, "tile-0-2");
  await press(tab, falseForest, "pen");
  assert.deepEqual(await tab.run(readPage), { days: "16 days left", lens: "Dunes" });
  await press(tab, falseForest, "pen");
  assert.deepEqual(await tab.run(readPage), { days: "15 days left", lens: "Dunes" });
});
