#!/usr/bin/env node
// Checks that the built page paints each dye as the chart does, and visibly. A page test can read
// an element's classes, but not the color that all the style sheets together give it.
import assert from "node:assert/strict";
import { spawn } from "node:child_process";
import { once } from "node:events";
import { mkdtemp, readFile, rm } from "node:fs/promises";
import { createServer } from "node:http";
import { tmpdir } from "node:os";
import { extname, join } from "node:path";

// This runs in the page, and lists every dyed shape in the chart, the map and the lens.
async function readPaint() {
  while (!document.querySelector(".tile .stain")) await new Promise(requestAnimationFrame);
  for (const animation of document.getAnimations()) animation.finish();
  return [...document.querySelectorAll(".swatch path, .stain .core, .felt .mark")].map(shape => ({
    dye: shape.closest("[class*=dye-]").classList.value.match(/dye-(\w+)/)[1],
    part: shape.matches(".mark") ? "mark" : "color",
    place: [".chart", ".tile", ".close-up"].find(place => shape.closest(place)),
    fill: getComputedStyle(shape).fill,
    isVisible: shape.checkVisibility({ opacityProperty: true, visibilityProperty: true })
      && shape.getBoundingClientRect().width > 0,
  }));
}

function check(shapes) {
  const colors = new Set();
  for (const dye of ["violet", "blue", "yellow", "red"]) {
    const dyed = shapes.filter(shape => shape.dye === dye);
    const inChart = part => dyed.find(shape => shape.place === ".chart" && shape.part === part).fill;
    assert(dyed.some(shape => shape.place === ".tile"), `no tile bleeds ${dye}`);
    assert.notEqual(inChart("mark"), inChart("color"), `${dye}'s mark is lost in its color`);
    for (const shape of dyed) {
      assert.deepEqual(shape, { ...shape, fill: inChart(shape.part), isVisible: true });
    }
    colors.add(inChart("color"));
  }
  assert(shapes.some(shape => shape.place === ".close-up"), "the lens shows no dye");
  assert.equal(colors.size, 4, "two dyes have the same color");
}

async function serve(request, response) {
  const types = { ".html": "text/html", ".css": "text/css", ".js": "text/javascript" };
  const file = join(process.env.SITE, request.url === "/" ? "index.html" : join("/", request.url));
  const body = await readFile(file).catch(() => null);
  response.writeHead(body ? 200 : 404, { "content-type": types[extname(file)] ?? "text/plain" });
  response.end(body);
}

// Returns a function that sends a DevTools command down Chromium's pipe, and gives its result.
function connect(chromium) {
  let unread = "", lastId = 0;
  chromium.stdio[4].setEncoding("utf8").on("data", text => {
    const messages = (unread + text).split("\0");
    unread = messages.pop();
    for (const message of messages.map(text => JSON.parse(text))) {
      chromium.emit(message.method ?? `reply ${message.id}`, message);
    }
  });
  return async (method, params, sessionId) => {
    chromium.stdio[3].write(JSON.stringify({ id: ++lastId, method, params, sessionId }) + "\0");
    const [{ error, result }] = await once(chromium, `reply ${lastId}`);
    assert.ifError(error ?? result.exceptionDetails);
    return result;
  };
}

async function paintOfFirstContinent(chromium, url) {
  const send = connect(chromium);
  const { targetId } = await send("Target.createTarget", { url: "about:blank" });
  const { sessionId } = await send("Target.attachToTarget", { targetId, flatten: true });
  const source = `localStorage.setItem("game", '{"seed":1,"moves":[]}')`;
  await send("Page.enable", {}, sessionId);
  await send("Page.addScriptToEvaluateOnNewDocument", { source }, sessionId);
  await Promise.all([once(chromium, "Page.loadEventFired"), send("Page.navigate", { url }, sessionId)]);
  const call = { expression: `(${readPaint})()`, awaitPromise: true, returnByValue: true };
  return (await send("Runtime.evaluate", call, sessionId)).result.value;
}

const server = createServer(serve).listen(0, "127.0.0.1").unref();
await once(server, "listening");
const profile = await mkdtemp(join(tmpdir(), "paint-"));
const flags = ["--headless", "--remote-debugging-pipe", "--disable-background-networking"];
if (process.env.STET_NO_BROWSER_SANDBOX === "1") flags.push("--no-sandbox");
const chromium = spawn(process.env.CHROME_PATH ?? "chromium", [...flags, `--user-data-dir=${profile}`], {
  stdio: ["ignore", "ignore", "ignore", "pipe", "pipe"],
  timeout: 120_000,
});
try {
  check(await paintOfFirstContinent(chromium, `http://127.0.0.1:${server.address().port}/`));
} finally {
  chromium.kill();
  await once(chromium, "close");
  await rm(profile, { recursive: true, force: true, maxRetries: 10 });
}
