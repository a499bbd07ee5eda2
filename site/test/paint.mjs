#!/usr/bin/env node
// Checks that the built page paints each dye as the chart does, and visibly, and the last days in
// bold gold. A page test can read an element's classes, but not the color that all the style sheets
// together give it.
import assert from "node:assert/strict";
import { play, withFirstContinent } from "./chromium.mjs";

// This runs in the page, and lists every dyed shape in the chart, the map and the lens.
function readPaint() {
  for (const animation of document.getAnimations()) animation.finish();
  return [...document.querySelectorAll(".swatch path, .stain .core, .felt .mark")].map(shape => ({
    dye: shape.closest("[class*=dye-]").classList.value.match(/dye-(\w+)/)[1],
    part: shape.matches(".mark") ? "mark" : "color",
    place: [".chart", ".tile", ".close-up"].find(place => shape.closest(place)),
    fill: getComputedStyle(shape).fill,
    isVisible: shape.checkVisibility({ opacityProperty: true, visibilityProperty: true })
      && shape.getBoundingClientRect().width > 0,
  }));
}

function check(shapes) {
  const colors = new Set();
  for (const dye of ["violet", "blue", "yellow", "red"]) {
    const dyed = shapes.filter(shape => shape.dye === dye);
    const inChart = part => dyed.find(shape => shape.place === ".chart" && shape.part === part).fill;
    assert(dyed.some(shape => shape.place === ".tile"), `no tile bleeds ${dye}`);
    assert.notEqual(inChart("mark"), inChart("color"), `${dye}'s mark is lost in its color`);
    for (const shape of dyed) {
      assert.deepEqual(shape, { ...shape, fill: inChart(shape.part), isVisible: true });
    }
    colors.add(inChart("color"));
  }
  assert(shapes.some(shape => shape.place === ".close-up"), "the lens shows no dye");
  assert.equal(colors.size, 4, "two dyes have the same color");
}

await withFirstContinent(async tab => check(await tab.run(readPaint)));

// This runs in the page too.
function readDays() {
  const days = document.querySelector("#days");
  const { color, fontWeight } = getComputedStyle(days);
  return [days.textContent, color, fontWeight];
}

await withFirstContinent(async tab => {
  const [mist, gold] = ["rgb(185, 203, 224)", "rgb(248, 198, 83)"];
  for (const card of "87766655554") {
    await tab.run(play, `${card}D1`);

    // A tile takes no more rain until its downpour is over.
    await tab.run(async () => {
      while (document.querySelector(".rainfall")) await new Promise(requestAnimationFrame);
    });
  }
  assert.deepEqual(await tab.run(readDays), ["5 days left", mist, "400"]);
  await tab.run(play, "4D1");
  assert.deepEqual(await tab.run(readDays), ["4 days left", gold, "700"]);
});
