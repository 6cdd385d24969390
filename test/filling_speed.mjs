#!/usr/bin/env node
// With gaps that give ½ dot each way and a limit of 2, a change to 400 words on lines of 70 dots
// should take under a second. That's about ten times what the first of these panels takes with no
// range or limit, so the times are compared with that one's, and a slow machine passes too.
import assert from "node:assert/strict";
import { withPage } from "./support/browser.mjs";

const joins = most => [{ place: 1, at: 8, least: 12, most }, { place: 3, at: 28, least: 12, most }];
const panelOf = word => Array.from({ length: 400 }, (_, i) => ({ text: "مستقيم", is_measured: true, ...word(i) }));

const panels = {
  varied: panelOf(i => {
    const width = 36 + i * 7 % 31;
    return { forms: [{ name: "Usual", width, joins: joins(40) }, { name: "Compact", width: width - 6 }] };
  }),
  "all alike": panelOf(() => ({ forms: [{ name: "Usual", width: 42, joins: joins(40) }] })),
  "in short verses, which have to stack": panelOf(i => ({
    forms: [{ name: "Usual", width: 36 + i % 5, joins: joins(100) }],
    link: i % 3 === 2 ? "line_end" : "open",
  })),
};

// Widens a word three times, and returns the least time that the page took to show that.
async function timeChange(page, words, pen) {
  await page.visit({ panel: { words, locks: [], pen: { nib: 300, room: 21000, ...pen } } });
  const times = [];
  for (let i = 0; i < 3; i++) times.push(await page.timeWidening());

  const saved = await page.evaluate(`JSON.parse(localStorage.panel).words[0].forms[0].width`);
  assert.equal(saved, words[0].forms[0].width + 3);
  assert.equal(await page.evaluate(`document.querySelectorAll(".lines .word").length`), 400);
  return Math.min(...times);
}

await withPage(async page => {
  const allowed = Math.max(1000, 10 * await timeChange(page, panels.varied, {}));
  for (const [name, words] of Object.entries(panels)) {
    const took = await timeChange(page, words, { closes_by: 2, opens_by: 2, most_stretches: 2 });
    console.log(`400 words, ${name}: ${took} ms`);
    assert.ok(took < allowed, "A change took too long.");
    assert.equal(await page.evaluate(
      `[...document.querySelectorAll(".lines li")].some(it => it.querySelectorAll(".stretch").length > 2)`), false);
  }
});
