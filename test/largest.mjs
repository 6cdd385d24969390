#!/usr/bin/env node
// Plans a panel of 400 words, each with two joins and an alternate, on short lines and on long ones.
import assert from "node:assert/strict";
import { withPage } from "./support/browser.mjs";

const words = Array.from({ length: 400 }, (_, i) => {
  const width = 36 + i * 7 % 31;
  const joins = [{ place: 1, at: 8, least: 12, most: 36 }, { place: 3, at: 28, least: 12, most: 44 }];
  return { text: "مستقيم", forms: [{ name: "Usual", width, joins }, { name: "Compact", width: width - 6 }] };
});

await withPage(async page => {
  for (const pen of [{ nib: 300, room: 21000 }, { nib: 50, room: 30000 }]) {
    await page.visit({ panel: { words, locks: [], pen } });
    const began = performance.now();
    await page.click("Lock line 1");
    await page.waitFor(".locked");
    console.log(`${pen.room / pen.nib} dots to a line: ${Math.round(performance.now() - began)} ms`);
    assert.equal(await page.evaluate(`document.querySelectorAll(".lines .word").length`), 400);
    assert.equal(await page.evaluate(`document.querySelector(".badge").textContent`), "Every line is full");
  }
});
