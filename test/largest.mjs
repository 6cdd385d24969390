#!/usr/bin/env node
// Plans a panel of 400 words, each with two joins and an alternate, on short lines and on long ones.
// It's planned with no locks, and then with many locked lines that were set by hand.
// Then come two panels whose alternates are as wide as a word may be.
import assert from "node:assert/strict";
import { withPage } from "./support/browser.mjs";

const words = Array.from({ length: 400 }, (_, i) => {
  const width = 36 + i * 7 % 31;
  const joins = [{ place: 1, at: 8, least: 12, most: 36 }, { place: 3, at: 28, least: 12, most: 44 }];
  return { text: "مستقيم", forms: [{ name: "Usual", width, joins }, { name: "Compact", width: width - 6 }] };
});

// Locks the first lines of a plan that has this many words on each, with their stretches taken out.
function unstretched(counts, ruler) {
  let end = 0;
  return counts.map(count => {
    const settings = Array(count).fill({ form: 0, stretches: [0, 0] });
    end += count;
    return { line: { first: end - count, settings }, ruler };
  });
}

const count = (page, selector) => page.evaluate(`document.querySelectorAll("${selector}").length`);

// Each line's words and stretches, as they're drawn.
const drawn = page => page.evaluate(`[...document.querySelectorAll(".lines .line-drawing")].map(it => it.innerHTML)`);

// Opens the panel and locks its last line, which has to move nothing. Returns how long both took.
async function openAndLock(page, panel) {
  const began = performance.now();
  await page.visit({ panel });
  const before = await drawn(page);
  await page.click(`Lock line ${before.length}`);
  await page.waitFor(".lines li:last-child.locked");
  const took = Math.round(performance.now() - began);

  assert.deepEqual(await drawn(page), before);
  assert.equal(await count(page, ".lines .word"), 400);
  assert.equal(await count(page, ".locked"), panel.locks.length + 1);
  await page.evaluate("localStorage.clear()");
  return took;
}

await withPage(async page => {
  for (const [pen, locked] of [[{ nib: 300, room: 21000 }, 40], [{ nib: 50, room: 30000 }, 8]]) {
    const dots = pen.room / pen.nib;
    const free = await openAndLock(page, { words, locks: [], pen });
    assert.equal(await page.evaluate(`document.querySelector(".badge").textContent`), "Every line is full");

    const counts = await page.evaluate(
      `[...document.querySelectorAll(".lines li")].map(it => it.querySelectorAll(".word").length)`);
    const locks = unstretched(counts.slice(0, locked), { measure: dots * 4, gap: 4 });
    const byHand = await openAndLock(page, { words, locks, pen });
    assert.equal(await count(page, `.lines li:nth-child(-n+${locked}) .stretch`), 0);

    // The times are compared with each other, so that a slow machine passes too.
    console.log(`${dots} dots to a line: ${free} ms, and ${byHand} ms with ${locked} lines set by hand`);
    assert.ok(byHand < 4 * free, "Lines that were set by hand made the page slow.");
  }

  const pen = { nib: 50, room: 30000, gap: 0 };
  const usual = await openAndLock(page, { words, locks: [], pen });
  for (const [width, most, link] of [[6, 36, "open"], [40, 12, "tied"]]) {
    const forms = [{ name: "Usual", width, joins: [{ place: 1, at: 2, least: 12, most }] }, { name: "Long", width: 800 }];
    const took = await openAndLock(page, { words: Array(400).fill({ text: "قلم", forms, link }), locks: [], pen });
    console.log(`400 ${link} words with very wide alternates: ${took} ms, against ${usual} ms`);
    assert.ok(took < 8 * usual, "Wide alternates made the page slow.");
  }
});
