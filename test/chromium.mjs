// Serves the built site, and drives it in Chromium for the scripts beside this file.
import assert from "node:assert/strict";
import { spawn } from "node:child_process";
import { once } from "node:events";
import { mkdtempSync, readFileSync, rmSync } from "node:fs";
import { createServer } from "node:http";
import { tmpdir } from "node:os";
import { extname, join } from "node:path";
import { setTimeout as sleep } from "node:timers/promises";

const types = { ".html": "text/html", ".js": "text/javascript", ".css": "text/css" };

const server = createServer((request, response) => {
  const file = request.url === "/" ? "index.html" : request.url;
  try {
    const body = readFileSync(join(process.env.SITE, file));
    response.writeHead(200, { "content-type": types[extname(file)] ?? "application/wasm" }).end(body);
  } catch {
    response.writeHead(404).end("missing");
  }
}).listen(0, "127.0.0.1");
await once(server, "listening");
export const origin = `http://127.0.0.1:${server.address().port}`;

const profile = mkdtempSync(join(tmpdir(), "portraits-"));
const browser = spawn(
  process.env.CHROME_PATH ?? "chromium",
  ["--headless", "--no-sandbox", "--remote-debugging-pipe", "--window-size=1280,800", `--user-data-dir=${profile}`],
  { stdio: ["ignore", "ignore", "pipe", "pipe", "pipe"], timeout: 240_000 },
);

let complaints = "";
browser.stderr.on("data", text => complaints += text);
const exit = once(browser, "exit");

// Chromium's protocol is JSON, with a zero byte after each message.
const waiting = new Map();
let unread = "", lastId = 0;
browser.stdio[4].setEncoding("utf8").on("data", text => {
  const messages = (unread + text).split("\0");
  unread = messages.pop();
  for (const message of messages.map(JSON.parse)) waiting.get(message.id)?.(message.result);
});

function send(method, params, sessionId) {
  browser.stdio[3].write(JSON.stringify({ id: ++lastId, method, params, sessionId }) + "\0");
  return Promise.race([
    new Promise(resolve => waiting.set(lastId, resolve)),
    exit.then(() => assert.fail(`Chromium stopped before ${method}: ${complaints}`)),
  ]);
}

// Each load has a new tab, since Chromium may never answer a navigation that overtakes another.
let targetId, sessionId;
export async function open(url) {
  if (targetId) await send("Target.closeTarget", { targetId });
  ({ targetId } = await send("Target.createTarget", { url }));
  ({ sessionId } = await send("Target.attachToTarget", { targetId, flatten: true }));
}

export const tell = (method, params) => send(method, params, sessionId);
export const run = async expression =>
  (await tell("Runtime.evaluate", { expression, awaitPromise: true }))?.result.value;
export const count = selector => `document.querySelectorAll("${selector}").length`;

// Gives the time since the page began to load, once a frame has been drawn with this true.
export async function timeUntil(condition) {
  for (let tries = 0; !(await run(condition)); tries++) {
    assert(tries < 3000, `never true: ${condition}`);
    await sleep(20);
  }

  return Math.round(await run("new Promise(done => requestAnimationFrame(() => setTimeout(() => done(performance.now()))))"));
}

export async function close() {
  await send("Browser.close").catch(() => {});
  await exit;
  server.close();
  rmSync(profile, { recursive: true, force: true, maxRetries: 10 });
}
