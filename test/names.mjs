#!/usr/bin/env node
// Looks at a pair in many windows, and at each stop of a lift. It fails unless both names can be read, each
// on its own cord's mat, where no tangle could reach it.
import { withTab } from "./browser/chromium.mjs";
import { lift, startPractice } from "./browser/practice.mjs";
import { assertInSight, manyWindows, smallestWindows } from "./browser/sight.mjs";

await withTab(process.env.SITE, async (tab) => {
  await tab.visit("/?game=16&round=12");
  await assertInSight(tab, manyWindows, "game 16, round 12");

  await startPractice(tab, "fold", 5);
  await assertInSight(tab, manyWindows, "practice");
  while (await lift(tab)) await assertInSight(tab, smallestWindows, "a stop of a lift");
});
