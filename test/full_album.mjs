#!/usr/bin/env node
// Opens the built front page in Chromium with 100 pictures and 100 challenges, and times it. Each
// has twelve of the largest and slowest shapes, and each challenge has a record to judge.
import assert from "node:assert/strict";
import { close, count, open, origin, run, timeUntil } from "./chromium.mjs";

const limitMs = 2000;

// Spinning triangles of size 60 at 0.3×. The last one's start is the lineup's own.
function code(number) {
  const start = String(number % 50 + 15), lane = "ou"[Math.floor(number / 50)];
  return "4Y2o400gc".repeat(11) + `4Y7${lane}${start}0gc`;
}

const saved = {};
for (let number = 0; number < 100; number++) {
  const label = JSON.stringify({ name: `${number} ${"🥚".repeat(37)}`, added_at: number });
  saved[`picture/${number}`] = saved[`challenge/${code(number)}`] = label;
  saved[`studio/${number}`] = saved[`best/${code(number)}`] = JSON.stringify(code(number));
}

try {
  await open(`${origin}/#saucer`);
  await timeUntil(count(".sliders"));
  await run(`Object.assign(localStorage, ${JSON.stringify(saved)})`);

  // The quickest of three counts, since other tests may be using the machine.
  const times = [];
  for (let load = 0; load < 3; load++) {
    await open(origin);
    times.push(await timeUntil(`${count(".cards .name")} === 212`));
  }

  console.log(`It opened in ${times.join(", ")} ms.`);
  assert(Math.min(...times) < limitMs, `the front page should open within ${limitMs} ms`);

  // The last card of each list is developed once it's scrolled to.
  for (const [list, shown] of [[".pictures", ".film"], [".challenges", ".won.gold"]]) {
    await run(`document.querySelector("${list} li:last-child").scrollIntoView()`);
    await timeUntil(count(`${list} li:last-child ${shown}`));
  }
} finally {
  await close();
}
