#!/usr/bin/env node
// Prints the guide to a PDF, and measures the pages and the 100 mm bar in the file itself.
import assert from "node:assert/strict";
import { inflateSync } from "node:zlib";
import { withPage } from "./support/browser.mjs";

const word = text => ({ text, forms: [{ name: "Usual", width: 100 }], is_measured: true });

// Two lines at this size make a guide of 324 by 284 mm.
const panel = { words: [word("قلم"), word("خط")], locks: [], pen: { nib: 1000, room: 30000 } };
const papers = { a4: [4, "297 210"], a3: [2, "420 297"], letter: [4, "279 216"] };

const millimeters = points => points * 25.4 / 72;

function pageSizes(pdf) {
  return [...pdf.matchAll(/\/MediaBox \[0 0 ([\d.]+) ([\d.]+)\]/g)]
    .map(([, width, height]) => `${Math.round(millimeters(width))} ${Math.round(millimeters(height))}`);
}

// Follows each page's changes of scale as far as the bar, which is 100 units long.
function barLengths(pdf) {
  const lengths = [];
  for (const [, packed] of pdf.matchAll(/FlateDecode[^>]*>> stream\n(.*?)\nendstream/gs)) {
    const scales = [1];
    for (const step of inflateSync(Buffer.from(packed, "latin1")).toString("latin1").split("\n")) {
      if (step === "q") scales.push(scales.at(-1));
      if (step === "Q") scales.pop();
      if (step.endsWith(" cm")) scales[scales.length - 1] *= parseFloat(step);
      if (step === "101 6 l") lengths.push(millimeters(100 * scales.at(-1)).toFixed(1));
    }
  }
  return lengths;
}

await withPage(async page => {
  for (const [paper, [count, size]] of Object.entries(papers)) {
    await page.visit({ panel, printing: { paper } });
    await page.click("Guide");
    await page.waitFor(".sheet");
    const { data } = await page.send("Page.printToPDF", { preferCSSPageSize: true });
    const pdf = Buffer.from(data, "base64").toString("latin1");
    assert.deepEqual(pageSizes(pdf), Array(count).fill(size));
    assert.deepEqual(barLengths(pdf), Array(count).fill("100.0"));
  }
});
