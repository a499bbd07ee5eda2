// Drives the built page in Chromium, for the scripts that check what a page test can't.
import assert from "node:assert/strict";
import { spawn } from "node:child_process";
import { once } from "node:events";
import { mkdtemp, readFile, rm } from "node:fs/promises";
import { createServer } from "node:http";
import { tmpdir } from "node:os";
import { extname, join } from "node:path";

async function serve(request, response) {
  const types = { ".html": "text/html", ".css": "text/css", ".js": "text/javascript" };
  const file = join(process.env.SITE, request.url === "/" ? "index.html" : join("/", request.url));
  const body = await readFile(file).catch(() => null);
  response.writeHead(body ? 200 : 404, { "content-type": types[extname(file)] ?? "text/plain" });
  response.end(body);
}

// Returns a function that sends a DevTools command down Chromium's pipe, and gives its result.
function connect(chromium) {
  let unread = "", lastId = 0;
  chromium.stdio[4].setEncoding("utf8").on("data", text => {
    const messages = (unread + text).split("\0");
    unread = messages.pop();
    for (const message of messages.map(text => JSON.parse(text))) {
      chromium.emit(message.method ?? `reply ${message.id}`, message);
    }
  });
  return async (method, params, sessionId) => {
    chromium.stdio[3].write(JSON.stringify({ id: ++lastId, method, params, sessionId }) + "\0");
    const [{ error, result }] = await once(chromium, `reply ${lastId}`);
    assert.ifError(error ?? result.exceptionDetails);
    return result;
  };
}

async function openFirstContinent(chromium, url) {
  const sendToBrowser = connect(chromium);
  const { targetId } = await sendToBrowser("Target.createTarget", { url: "about:blank" });
  const { sessionId } = await sendToBrowser("Target.attachToTarget", { targetId, flatten: true });
  const send = (method, params) => sendToBrowser(method, params, sessionId);
  const source = `localStorage.setItem("game", '{"seed":1,"moves":[],"edition":"drought"}')`;
  await send("Page.enable", {});
  await send("Page.addScriptToEvaluateOnNewDocument", { source });
  await Promise.all([once(chromium, "Page.loadEventFired"), send("Page.navigate", { url })]);

  async function run(inPage, ...values) {
    const expression = `(${inPage})(...${JSON.stringify(values)})`;
    const call = { expression, awaitPromise: true, returnByValue: true };
    return (await send("Runtime.evaluate", call)).result.value;
  }

  await run(async () => {
    while (!document.querySelector(".tile .stain")) await new Promise(requestAnimationFrame);
  });
  return { send, run };
}

// Gives `use` a tab, which can `send` a DevTools command and `run` a function in the page.
export async function withFirstContinent(use) {
  const server = createServer(serve).listen(0, "127.0.0.1").unref();
  await once(server, "listening");
  const profile = await mkdtemp(join(tmpdir(), "paint-"));
  const flags = ["--headless", "--remote-debugging-pipe", "--disable-background-networking"];
  if (process.env.STET_NO_BROWSER_SANDBOX === "1") flags.push("--no-sandbox");
  const chromium = spawn(process.env.CHROME_PATH ?? "chromium", [...flags, `--user-data-dir=${profile}`], {
    stdio: ["ignore", "ignore", "ignore", "pipe", "pipe"],
    timeout: 120_000,
  });
  try {
    await use(await openFirstContinent(chromium, `http://127.0.0.1:${server.address().port}/`));
  } finally {
    chromium.kill();
    await once(chromium, "close");
    await rm(profile, { recursive: true, force: true, maxRetries: 10 });
  }
}

// This runs in the page. A move is a card and a tile, such as "8D1", or a selector to click.
export async function play(move) {
  const click = element => element.dispatchEvent(new MouseEvent("click", { bubbles: true }));
  const [, card, column, row] = move.match(/^(\d)([A-G])(\d)$/) ?? [];
  if (card) click(document.querySelector(`.rain-card[aria-label$=" ${card}"]`));
  click(document.querySelector(card ? `#tile-${row - 1}-${"ABCDEFG".indexOf(column)}` : move));
  await new Promise(requestAnimationFrame);
  for (const animation of document.getAnimations()) animation.cancel();
}
