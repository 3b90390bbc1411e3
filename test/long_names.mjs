#!/usr/bin/env node
// Gives the built page enormous names, by each way that a name can arrive, and times it. A browser
// takes half a minute to lay out one letter with 100,000 accents, and only a real one shows that.
import assert from "node:assert/strict";
import { close, count, open, origin, run, tell, timeUntil } from "./chromium.mjs";

const egg = "0E2o404cc";
const accented = accents => "a" + "\u0301".repeat(accents);
const texts = selector => run(`[...document.querySelectorAll("${selector}")].map(it => it.textContent).join()`);

function link(name) {
  const body = `${egg}-${Buffer.from(name).toString("hex")}`;
  const checksum = Buffer.from(body).reduce((sum, byte, at) => sum + BigInt((at + 1) * byte), 0n);
  return `${origin}/#challenge/n${checksum}-${body}`;
}

// The quickest of five counts, since other tests may be using the machine.
async function within(limitMs, what, attempt) {
  let time = Infinity;
  for (let tries = 0; tries < 5 && time >= limitMs; tries++) time = await attempt();
  console.log(`${what} took ${time} ms.`);
  assert(time < limitMs, `${what} took ${time} ms, and should take under ${limitMs}`);
}

async function load(url, selector) {
  await open(url);
  return timeUntil(count(selector));
}

// Chromium takes its own time over a long address, even with no page there, so that's left out.
async function refuse(url) {
  const browsersOwn = await load(url.replace("#", "missing#"), "pre");
  return await load(url, "h1") - browsersOwn;
}

async function paste(name) {
  await load(`${origin}/#studio`, ".sliders");
  await run(`document.querySelector("[aria-label=Rename]").click()`);
  const start = await timeUntil(count("dialog input"));
  await tell("Input.insertText", { text: name });
  return await timeUntil(count("dialog .primary:disabled")) - start;
}

try {
  // The second is nearly as long as an address can be.
  for (const name of [accented(100_000), accented(500_000)]) {
    await load(`${origin}/#saucer`, ".sliders");
    await run("localStorage.clear()");
    await within(1000, "Refusing a link", () => refuse(link(name)));
    assert.equal(await texts("[role=alert].warning"), "That challenge's link is damaged. Ask for it to be sent again.");
    await within(1000, "Refusing a pasted name", () => paste(name));
    assert.equal(await run("localStorage.length"), 0);

    const saved = { [`challenge/${egg}`]: JSON.stringify({ name, added_at: 1 }), [`best/${egg}`]: `"${egg}"` };
    await run(`Object.assign(localStorage, ${JSON.stringify(saved)})`);
    await within(2000, "Opening the front page", () => load(origin, ".challenges .won"));
    assert.equal(await texts(".challenges :is(.name, .won)"), "A challenge,Gold, 100%");
    await within(2000, "Opening its challenge", () => load(`${origin}/#challenge/${egg}`, ".sliders"));
    assert.equal(await texts("h1"), "A challenge");
  }

  // The field cuts this short, which mustn't make a name of it.
  await paste(`Egg${" ".repeat(5000)}cup`);
} finally {
  await close();
}
