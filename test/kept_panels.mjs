#!/usr/bin/env node
// Moves among eleven panels in the built page, of which ten have 400 words, when the browser has no
// room left. The panel and the menu are saved one after the other, and neither may be left behind.
import assert from "node:assert/strict";
import { withPage } from "./support/browser.mjs";

const joins = [{ place: 1, at: 8, least: 12, most: 36 }];
const panelOf = (text, length) => ({
  words: Array.from({ length }, (_, i) => ({ text, forms: [{ name: "Usual", width: 36 + i % 31, joins }] })),
  locks: [],
  pen: { nib: 300, room: 21000 },
});

const large = Array.from({ length: 10 }, (_, i) => panelOf(`قلم${i}`, 400));
const small = panelOf("نون", 1);

const saved = page => page.evaluate(`[JSON.parse(localStorage.panel), ...JSON.parse(localStorage.shelf).panels]
  .map(it => it.words[0].text + " " + it.words.length)`);

async function openKept(page, text) {
  await page.click("Panel");
  await page.waitFor("[role=menuitem] bdi");
  return page.time(
    `[...document.querySelectorAll("[role=menuitem] bdi")].find(it => it.textContent.startsWith("${text}")).click()`);
}

await withPage(async page => {
  await page.visit({ panel: large[0], shelf: { panels: [...large.slice(1), small] } });
  const all = (await saved(page)).sort();
  const opening = await openKept(page, "قلم9");
  const change = await page.timeWidening();
  console.log(`Eleven panels: ${opening} ms to open one, and ${change} ms to change a width`);

  await page.evaluate(`for (let size = 1 << 22; size >= 1; size >>= 1) {
    try { localStorage.filler = (localStorage.filler ?? "") + "x".repeat(size); } catch {}
  }`);

  for (const [move, open] of [
    [() => openKept(page, "نون"), "نون 1"],
    [() => page.click("Undo"), "قلم9 400"],
    [() => page.click("Redo"), "نون 1"],
    [() => openKept(page, "قلم8"), "قلم8 400"],
  ]) {
    await move();
    const now = await saved(page);
    assert.equal(now[0], open);
    assert.deepEqual(now.sort(), all);
  }
});
