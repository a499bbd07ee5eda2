#!/usr/bin/env node
// Checks that nobody rains on a tile without first seeing it under the lens. A page test has a
// mouse and fingers, but no stylus.
import assert from "node:assert/strict";
import { withFirstContinent } from "./chromium.mjs";

// These two run in the page.
function middleOf(id) {
  const tile = document.getElementById(id);
  tile.scrollIntoView({ block: "center" });
  const { x, y, width, height } = tile.getBoundingClientRect();
  return { x: x + width / 2, y: y + height / 2 };
}

async function readPage() {
  await new Promise(requestAnimationFrame);
  const text = selector => document.querySelector(selector).textContent;
  return { days: text("#days"), lens: text(".possible .kind") };
}

// A tap's click comes some time after the finger lifts, so this waits for it.
async function press(tab, point, pointerType) {
  await tab.run(() => { window.clicked = new Promise(done => addEventListener("click", () => done(), true)); });
  if (pointerType === "touch") {
    await tab.send("Input.dispatchTouchEvent", { type: "touchStart", touchPoints: [point] });
    await tab.send("Input.dispatchTouchEvent", { type: "touchEnd", touchPoints: [] });
  } else {
    const button = { ...point, pointerType, button: "left", clickCount: 1 };
    await tab.send("Input.dispatchMouseEvent", { type: "mousePressed", ...button });
    await tab.send("Input.dispatchMouseEvent", { type: "mouseReleased", ...button });
  }
  await tab.run(() => window.clicked);
}

function hover(tab, point, pointerType) {
  return tab.send("Input.dispatchMouseEvent", { type: "mouseMoved", ...point, pointerType });
}

// However a pointer comes to a tile, that only looks at it, and its next press rains.
for (const [pointerType, arrive] of [["mouse", hover], ["touch", press], ["pen", hover], ["pen", press]]) {
  await withFirstContinent(async tab => {
    const falseForest = await tab.run(middleOf, "tile-0-2");
    for (const [step, days] of [[arrive, "16 days left"], [press, "15 days left"]]) {
      await step(tab, falseForest, pointerType);
      assert.deepEqual({ pointerType, ...await tab.run(readPage) }, { pointerType, days, lens: "Dunes" });
    }
  });
}
