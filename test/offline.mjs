#!/usr/bin/env node
// The nibs are tried in a worker, whose script is only fetched when it's first needed. This opens
// the page, loses the connection, and then expects the same list as before.
import assert from "node:assert/strict";
import { withPage } from "./support/browser.mjs";

async function listNibs(page) {
  await page.click("Pen");
  await page.waitFor(".trials:not(.working)");
  return page.evaluate(`[...document.querySelectorAll(".trial")].map(it => it.textContent)`);
}

await withPage(async page => {
  await page.send("Network.enable");
  await page.send("Network.setCacheDisabled", { cacheDisabled: true });
  await page.visit({});
  const online = await listNibs(page);
  assert.equal(online.length, 7);

  await page.visit({});
  await page.send("Network.emulateNetworkConditions",
    { offline: true, latency: 0, downloadThroughput: -1, uploadThroughput: -1 });
  assert.deepEqual(await listNibs(page), online);
});
