#!/usr/bin/env node
// Opens the built front page in Chromium with 100 pictures and 100 challenges, and times it. Each
// has twelve of the largest and slowest shapes, and each challenge has a record to judge.
import assert from "node:assert/strict";
import { spawn } from "node:child_process";
import { once } from "node:events";
import { mkdtempSync, readFileSync, rmSync } from "node:fs";
import { createServer } from "node:http";
import { tmpdir } from "node:os";
import { extname, join } from "node:path";
import { setTimeout as sleep } from "node:timers/promises";

const limitMs = 2000;
const types = { ".html": "text/html", ".js": "text/javascript", ".css": "text/css" };

// Spinning triangles of size 60 at 0.3×. The last one's start is the lineup's own.
function code(number) {
  const start = String(number % 50 + 15), lane = "ou"[Math.floor(number / 50)];
  return "4Y2o400gc".repeat(11) + `4Y7${lane}${start}0gc`;
}

const saved = {};
for (let number = 0; number < 100; number++) {
  const label = JSON.stringify({ name: `${number} ${"🥚".repeat(37)}`, added_at: number });
  saved[`picture/${number}`] = saved[`challenge/${code(number)}`] = label;
  saved[`studio/${number}`] = saved[`best/${code(number)}`] = JSON.stringify(code(number));
}

const server = createServer((request, response) => {
  const file = request.url === "/" ? "index.html" : request.url;
  try {
    const body = readFileSync(join(process.env.SITE, file));
    response.writeHead(200, { "content-type": types[extname(file)] ?? "application/wasm" }).end(body);
  } catch {
    response.writeHead(404).end("missing");
  }
}).listen(0, "127.0.0.1");
await once(server, "listening");
const origin = `http://127.0.0.1:${server.address().port}`;

const profile = mkdtempSync(join(tmpdir(), "album-"));
const browser = spawn(
  process.env.CHROME_PATH ?? "chromium",
  ["--headless", "--no-sandbox", "--remote-debugging-pipe", "--window-size=1280,800", `--user-data-dir=${profile}`],
  { stdio: ["ignore", "ignore", "pipe", "pipe", "pipe"], timeout: 240_000 },
);

let complaints = "";
browser.stderr.on("data", text => complaints += text);
const exit = once(browser, "exit");

// Chromium's protocol is JSON, with a zero byte after each message.
const waiting = new Map();
let unread = "", lastId = 0;
browser.stdio[4].setEncoding("utf8").on("data", text => {
  const messages = (unread + text).split("\0");
  unread = messages.pop();
  for (const message of messages.map(JSON.parse)) waiting.get(message.id)?.(message.result);
});

function send(method, params, sessionId) {
  browser.stdio[3].write(JSON.stringify({ id: ++lastId, method, params, sessionId }) + "\0");
  return Promise.race([
    new Promise(resolve => waiting.set(lastId, resolve)),
    exit.then(() => assert.fail(`Chromium stopped before ${method}: ${complaints}`)),
  ]);
}

try {
  // Each load has a new tab, since Chromium may never answer a navigation that overtakes another.
  let targetId, sessionId;
  async function open(url) {
    if (targetId) await send("Target.closeTarget", { targetId });
    ({ targetId } = await send("Target.createTarget", { url }));
    ({ sessionId } = await send("Target.attachToTarget", { targetId, flatten: true }));
  }

  const run = async expression =>
    (await send("Runtime.evaluate", { expression, awaitPromise: true }, sessionId))?.result.value;
  const count = selector => `document.querySelectorAll("${selector}").length`;

  // Gives the time since the page began to load, once a frame has been drawn with this true.
  async function timeUntil(condition) {
    for (let tries = 0; !(await run(condition)); tries++) {
      assert(tries < 3000, `never true: ${condition}`);
      await sleep(20);
    }

    return Math.round(await run("new Promise(done => requestAnimationFrame(() => setTimeout(() => done(performance.now()))))"));
  }

  await open(`${origin}/#saucer`);
  await timeUntil(count(".sliders"));
  await run(`Object.assign(localStorage, ${JSON.stringify(saved)})`);

  // The quickest of three counts, since other tests may be using the machine.
  const times = [];
  for (let load = 0; load < 3; load++) {
    await open(origin);
    times.push(await timeUntil(`${count(".cards .name")} === 212`));
  }

  console.log(`It opened in ${times.join(", ")} ms.`);
  assert(Math.min(...times) < limitMs, `the front page should open within ${limitMs} ms`);

  // The last card of each list is developed once it's scrolled to.
  for (const [list, shown] of [[".pictures", ".film"], [".challenges", ".won.gold"]]) {
    await run(`document.querySelector("${list} li:last-child").scrollIntoView()`);
    await timeUntil(count(`${list} li:last-child ${shown}`));
  }
} finally {
  await send("Browser.close").catch(() => {});
  await exit;
  server.close();
  rmSync(profile, { recursive: true, force: true, maxRetries: 10 });
}
