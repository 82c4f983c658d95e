// Serves the built site, and drives a Chromium of its own, for the scripts in test/.
import assert from "node:assert/strict";
import { spawn } from "node:child_process";
import { once } from "node:events";
import { mkdtempSync, readFile } from "node:fs";
import { rm } from "node:fs/promises";
import { createServer } from "node:http";
import { tmpdir } from "node:os";
import { extname, join } from "node:path";
import { setTimeout as sleep } from "node:timers/promises";

const types = { ".html": "text/html", ".css": "text/css", ".js": "text/javascript" };
const server = createServer((request, response) => {
  const path = request.url.split("?")[0].replace(/\/$/, "/index.html");
  readFile(join(process.env.SITE, path), (error, body) => {
    response.writeHead(error ? 404 : 200, { "content-type": types[extname(path)] ?? "" }).end(body);
  });
}).listen(0, "127.0.0.1");

// Chromium keeps its own sandbox unless stet has been told to go without it too.
const profile = mkdtempSync(join(tmpdir(), "chromium-"));
const chromium = spawn(
  process.env.CHROME_PATH ?? "chromium",
  ["--headless", "--remote-debugging-pipe", "--window-size=1280,900", `--user-data-dir=${profile}`]
    .concat(process.env.STET_NO_BROWSER_SANDBOX === "1" ? ["--no-sandbox"] : []),
  { stdio: ["ignore", "ignore", "ignore", "pipe", "pipe"], timeout: 120_000 },
);
const exited = once(chromium, "exit");

// The DevTools protocol, in which each message is JSON and ends with a zero byte.
const replies = new Map();
let unread = "", session;
chromium.stdio[4].setEncoding("utf8").on("data", text => {
  const messages = (unread + text).split("\0");
  unread = messages.pop();
  for (const message of messages.map(JSON.parse)) replies.get(message.id)?.(message);
});

export async function send(method, params = {}) {
  const id = replies.size + 1;
  const reply = new Promise(resolve => replies.set(id, resolve));
  chromium.stdio[3].write(JSON.stringify({ id, method, params, sessionId: session }) + "\0");
  const { result, error } = await Promise.race([reply, exited.then(() => ({ error: "it quit" }))]);
  assert(!error, `${method}: ${JSON.stringify(error)}`);
  return result;
}

export async function inPage(action, ...values) {
  const expression = `(${action})(...${JSON.stringify(values)})`;
  const reply = await send("Runtime.evaluate", { expression, awaitPromise: true, returnByValue: true });
  assert(!reply.exceptionDetails, JSON.stringify(reply.exceptionDetails));
  return reply.result.value;
}

export async function until(condition, complaint, ...values) {
  for (let tries = 0; !(await inPage(condition, ...values)); tries++) {
    assert(tries < 600, complaint);
    await sleep(50);
  }
}

export function waitFor(selector) {
  return until(it => !!document.querySelector(it), `${selector} never appeared`, selector);
}

export function click(selector) {
  return inPage(it => document.querySelector(it).click(), selector);
}

export async function open(query, selector) {
  await send("Page.navigate", { url: `http://127.0.0.1:${server.address().port}/${query}` });
  await waitFor(selector);
}

// `x` and `y` are in the viewBox of the <svg> that the selector names.
export function onScreen([selector, x, y]) {
  return inPage((selector, x, y) => {
    const place = new DOMPoint(x, y).matrixTransform(document.querySelector(selector).getScreenCTM());
    return { x: place.x, y: place.y };
  }, selector, x, y);
}

export async function mouse(type, button, buttons, place) {
  await send("Input.dispatchMouseEvent", { type, button, buttons, clickCount: 1, ...await onScreen(place) });
}

// `source` runs before the code of each page that the tab opens.
export async function openBlankTab(source = "") {
  session = undefined;
  const { targetId } = await send("Target.createTarget", { url: "about:blank" });
  session = (await send("Target.attachToTarget", { targetId, flatten: true })).sessionId;
  await send("Page.enable");
  await send("Page.addScriptToEvaluateOnNewDocument", { source });
}

async function quit() {
  chromium.kill();
  await exited;
  server.close();

  // Chromium's helpers can outlive it for a moment, and add files that only a fresh try would see.
  await rm(profile, { recursive: true, force: true, maxRetries: 5 });
}

// Runs a script's checks, beginning in a blank tab, and leaves nothing running.
export async function inChromium(checks) {
  try {
    await openBlankTab();
    await checks();
  } finally {
    await quit();
  }
}
