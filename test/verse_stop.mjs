#!/usr/bin/env node
// Where the verse stop is set as type, it comes from the page's own font. This expects the built
// page to ask for that font, and the browser to accept it.
import assert from "node:assert/strict";
import { withPage } from "./support/browser.mjs";

const words = [{ text: "۝", forms: [{ name: "Usual", width: 16 }] }];

await withPage(async page => {
  await page.visit({ panel: { words, locks: [], pen: {} } });
  await page.waitFor(".specimen");
  const fonts = await page.evaluate(
    "document.body.offsetWidth, document.fonts.ready.then(all => [...all].map(it => `${it.family} ${it.status}`))");
  assert.deepEqual(fonts.map(it => it.replaceAll('"', "")), ["Verse Stop loaded"]);
});
