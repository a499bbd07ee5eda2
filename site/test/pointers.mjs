#!/usr/bin/env node
// Checks that nobody rains on a tile without first seeing it under the lens, and that a double
// press counts once. A page test has no stylus, and its taps never make a double tap.
import assert from "node:assert/strict";
import { withFirstContinent } from "./chromium.mjs";

// These run in the page.
function middleOf(id) {
  const tile = document.getElementById(id);
  tile.scrollIntoView({ block: "center" });
  const { x, y, width, height } = tile.getBoundingClientRect();
  return { x: x + width / 2, y: y + height / 2 };
}

// Holds any mirage at its full size, and says whether there is one.
async function loom() {
  await new Promise(requestAnimationFrame);
  const mirage = document.querySelector(".dissolving");
  for (const animation of mirage?.getAnimations() ?? []) {
    animation.pause();
    animation.currentTime = 1500;
  }
  return { days: document.querySelector("#days").textContent, looms: mirage !== null };
}

async function readPage() {
  await new Promise(requestAnimationFrame);
  const text = selector => document.querySelector(selector).textContent;
  return { days: text("#days"), lens: text(".possible .kind") };
}

let clock = Date.now() / 1000;

// A tap's click comes some time after the finger lifts, so this waits for it.
async function press(tab, point, pointerType, clickCount = 1) {
  // Chromium counts taps by their times, so a slow machine mustn't set those.
  const timestamp = clock += clickCount > 1 ? 0.1 : 1;
  await tab.run(() => { window.clicked = new Promise(done => addEventListener("click", () => done(), true)); });
  if (pointerType === "touch") {
    await tab.send("Input.dispatchTouchEvent", { type: "touchStart", touchPoints: [point], timestamp });
    await tab.send("Input.dispatchTouchEvent", { type: "touchEnd", touchPoints: [], timestamp });
  } else {
    const button = { ...point, pointerType, button: "left", clickCount };
    await tab.send("Input.dispatchMouseEvent", { type: "mousePressed", ...button });
    await tab.send("Input.dispatchMouseEvent", { type: "mouseReleased", ...button });
  }
  await tab.run(() => window.clicked);
}

function hover(tab, point, pointerType) {
  return tab.send("Input.dispatchMouseEvent", { type: "mouseMoved", ...point, pointerType });
}

const pointers = [["mouse", hover], ["touch", press], ["pen", hover], ["pen", press]];

// However a pointer comes to a tile, that only looks at it, and its next press rains.
for (const [pointerType, arrive] of pointers) {
  await withFirstContinent(async tab => {
    const falseForest = await tab.run(middleOf, "tile-0-2");
    for (const [step, days] of [[arrive, "16 days left"], [press, "15 days left"]]) {
      await step(tab, falseForest, pointerType);
      assert.deepEqual({ pointerType, ...await tab.run(readPage) }, { pointerType, days, lens: "Dunes" });
    }
  });
}

// The second half of a double press does nothing, whether the first rained or dismissed a mirage.
for (const [pointerType, arrive] of pointers) {
  await withFirstContinent(async tab => {
    const [falseForest, lake] = [await tab.run(middleOf, "tile-0-2"), await tab.run(middleOf, "tile-0-3")];
    const expect = async (days, looms) =>
      assert.deepEqual({ pointerType, ...await tab.run(loom) }, { pointerType, days, looms });

    await arrive(tab, falseForest, pointerType);
    for (const [point, looms] of [[falseForest, true], [lake, false]]) {
      for (const clickCount of [1, 2]) {
        await press(tab, point, pointerType, clickCount);
        await expect("15 days left", looms);
      }
    }

    // But a tap that only looks can be followed at once by one that rains.
    await arrive(tab, lake, pointerType);
    await expect("15 days left", false);
    await press(tab, lake, pointerType, arrive === press ? 2 : 1);
    await expect("14 days left", false);
  });
}
