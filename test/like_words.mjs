#!/usr/bin/env node
// Uses one word for 399 like words in the built page. That should take about as long as changing one
// width, so the two times are compared, and a slow machine passes too.
import assert from "node:assert/strict";
import { withPage } from "./support/browser.mjs";

const joins = [{ place: 1, at: 8, least: 12, most: 36 }, { place: 3, at: 28, least: 12, most: 44 }];
const forms = [{ name: "Usual", width: 42, joins }, { name: "Compact", width: 36 }];
const words = Array.from({ length: 400 }, (_, i) => i === 0
  ? { text: "مستقيم", forms, is_measured: true }
  : { text: i % 2 ? "مُسْتَقِيمٌ" : "مستقيم", forms: [{ name: "Usual", width: 36 + i % 31 }] });

const savedWords = page => page.evaluate("JSON.parse(localStorage.panel).words");

await withPage(async page => {
  await page.visit({ panel: { words, locks: [], pen: { nib: 300, room: 21000 } } });
  const press = await page.time(
    `[...document.querySelectorAll("button")].find(it => it.textContent === "Use for 399 like words").click()`);
  assert.match(await page.evaluate(`document.querySelector(".toast").textContent`), /^399 words changed\./);
  const saved = await savedWords(page);
  assert.equal(saved[0].forms[0].joins.length, 2);
  assert.deepEqual(saved, words.map(({ text }) => ({ ...saved[0], text })));

  const change = await page.timeWidening();
  console.log(`399 like words: ${press} ms, against ${change} ms for one width`);
  assert.ok(press < Math.max(1000, 10 * change), "The press took too long.");

  await page.click("Undo");
  await page.click("Undo");
  assert.deepEqual((await savedWords(page)).map(it => [it.forms.length, it.forms[0].width]),
    words.map(it => [it.forms.length, it.forms[0].width]));
});
