#!/usr/bin/env node
// Checks that nobody rains on a tile without first seeing it under the lens, and that a double
// press counts once. A page test has no stylus, and its taps never make a double tap.
import assert from "node:assert/strict";
import { setTimeout as sleep } from "node:timers/promises";
import { withFirstContinent } from "./chromium.mjs";

// These run in the page.
function middleOf(id) {
  const tile = document.getElementById(id);
  tile.scrollIntoView({ block: "center" });
  const { x, y, width, height } = tile.getBoundingClientRect();
  return { x: x + width / 2, y: y + height / 2 };
}

// Holds any mirage at its full size, and says whether there is one.
async function loom() {
  await new Promise(requestAnimationFrame);
  const mirage = document.querySelector(".dissolving");
  for (const animation of mirage?.getAnimations() ?? []) {
    animation.pause();
    animation.currentTime = 1500;
  }
  return { days: document.querySelector("#days").textContent, looms: mirage !== null };
}

async function readPage() {
  await new Promise(requestAnimationFrame);
  const text = selector => document.querySelector(selector).textContent;
  return { days: text("#days"), lens: text(".possible .kind") };
}

async function downAndUp(tab, point, pointerType, clickCount, timestamp) {
  if (pointerType === "touch") {
    await tab.send("Input.dispatchTouchEvent", { type: "touchStart", touchPoints: [point], timestamp });
    await tab.send("Input.dispatchTouchEvent", { type: "touchEnd", touchPoints: [], timestamp });
  } else {
    const button = { ...point, pointerType, button: "left", clickCount };
    await tab.send("Input.dispatchMouseEvent", { type: "mousePressed", ...button });
    await tab.send("Input.dispatchMouseEvent", { type: "mouseReleased", ...button });
  }
}

// A tap's click comes some time after the finger lifts, so this waits for it.
async function press(tab, point, pointerType, clickCount = 1) {
  await tab.run(() => { window.clicked = new Promise(done => addEventListener("click", () => done(), true)); });
  await downAndUp(tab, point, pointerType, clickCount);
  await tab.run(() => window.clicked);
}

// The second half is late, as with a slow mouse, or a busy phone that's told when it really came.
// It may never be sent on as a click, so this waits by the clock.
async function doublePress(tab, point, pointerType) {
  const start = Date.now() / 1000;
  await downAndUp(tab, point, pointerType, 1, start);
  await sleep(600);
  await downAndUp(tab, point, pointerType, 2, start + 0.1);
  await sleep(600);
}

function hover(tab, point, pointerType) {
  return tab.send("Input.dispatchMouseEvent", { type: "mouseMoved", ...point, pointerType });
}

const pointers = [["mouse", hover], ["touch", press], ["pen", hover], ["pen", press]];

// However a pointer comes to a tile, that only looks at it, and its next press rains.
for (const [pointerType, arrive] of pointers) {
  await withFirstContinent(async tab => {
    const falseForest = await tab.run(middleOf, "tile-0-2");
    for (const [step, days] of [[arrive, "16 days left"], [press, "15 days left"]]) {
      await step(tab, falseForest, pointerType);
      assert.deepEqual({ pointerType, ...await tab.run(readPage) }, { pointerType, days, lens: "Dunes" });
    }
  });
}

// The second half of a double press does nothing, whether the first rained or dismissed a mirage.
for (const [pointerType, arrive] of pointers) {
  await withFirstContinent(async tab => {
    const falseForest = await tab.run(middleOf, "tile-0-2");
    const lake = await tab.run(middleOf, "tile-0-3");
    const expect = async (days, looms) =>
      assert.deepEqual({ pointerType, ...await tab.run(loom) }, { pointerType, days, looms });

    await arrive(tab, falseForest, pointerType);
    await doublePress(tab, falseForest, pointerType);
    await expect("15 days left", true);
    await doublePress(tab, lake, pointerType);
    await expect("15 days left", false);

    // But a tap that only looks can be followed at once by one that rains.
    await arrive(tab, lake, pointerType);
    await expect("15 days left", false);
    await press(tab, lake, pointerType, arrive === press ? 2 : 1);
    await expect("14 days left", false);
  });
}

// A tile keeps a press that began on it, but mustn't take rain if a mirage has since grown over it.
await withFirstContinent(async tab => {
  const falseForest = await tab.run(middleOf, "tile-0-2");
  const button = { ...await tab.run(middleOf, "tile-0-3"), button: "left", clickCount: 1 };
  await tab.send("Animation.setPlaybackRate", { playbackRate: 0 });
  await press(tab, falseForest, "mouse");
  await tab.send("Input.dispatchMouseEvent", { type: "mousePressed", ...button });
  assert.deepEqual(await tab.run(loom), { days: "15 days left", looms: true });
  await tab.send("Input.dispatchMouseEvent", { type: "mouseReleased", ...button });
  assert.deepEqual(await tab.run(loom), { days: "15 days left", looms: false });
});

// The browser gives the focus back on a return from another tab, but the mouse has led on from there.
for (const [focused, pointed, news] of [
  ["tile-0-2", "mountains", "That's too far."],
  ["tile-0-2", "tile-0-4", "The lake is real."],
  ["mountains", "tile-0-4", "The lake is real."],
]) {
  await withFirstContinent(async tab => {
    const hasFocus = wanted => tab.run(async wanted => {
      while (document.hasFocus() !== wanted) await new Promise(done => setTimeout(done, 20));
    }, wanted);

    await tab.run(id => document.getElementById(id).focus(), focused);
    await hover(tab, await tab.run(middleOf, pointed), "mouse");
    await tab.send("Target.createTarget", { url: "about:blank" });
    await hasFocus(false);
    await tab.send("Page.bringToFront", {});
    await hasFocus(true);
    await tab.send("Input.dispatchKeyEvent", { type: "keyDown", key: "Enter", code: "Enter" });
    const said = await tab.run(() => document.querySelector(".news").textContent);
    assert.equal(said.slice(0, news.length), news);
  });
}
