#!/usr/bin/env node
// Checks the names of the largest pairs of forty games, as test/names.mjs does those of one.
// After `stet build`, run `SITE=site/tmp/site node slow/names.mjs`.
import { withTab } from "../test/browser/chromium.mjs";
import { assertInSight, smallestWindows } from "../test/browser/sight.mjs";

await withTab(process.env.SITE, async (tab) => {
  for (let game = 1; game <= 40; game++) {
    for (const round of [10, 12]) {
      await tab.visit(`/?game=${game}&round=${round}`);
      await assertInSight(tab, smallestWindows, `game ${game}, round ${round}`);
    }
  }
});
