#!/usr/bin/env node
// Checks that nothing covers a crossing or the ring, all through the reveals of some lifted cords.
import { withTab } from "./browser/chromium.mjs";
import { dragInEachWindow, windows } from "./browser/dragging.mjs";
import { answer } from "./browser/playing.mjs";
import { lift, startPractice } from "./browser/practice.mjs";

await withTab(process.env.SITE, async (tab) => {
  // In practice a verdict can be longer, and the view starts from where the lifting stopped.
  for (const [kind, level, isKnot] of [["fold", 5, true], ["fold", 5, false], ["slip", 4, true], ["slip", 4, false]]) {
    await startPractice(tab, kind, level);
    await lift(tab);
    await answer(tab, isKnot);
    await tab.waitFor(".reveal");
    await dragInEachWindow(tab, `${kind} at level ${level}, called ${isKnot ? "a knot" : "free"}`);
  }

  // A larger font makes the labels and the stamp larger, and the mat smaller.
  await tab.click("Show its twin");
  for (const font of [18, 20, 24]) {
    await tab.setFont(font);
    await dragInEachWindow(tab, `a cord and its twin with a ${font}-pixel font`, [...windows, [768, 1024], [900, 512]]);
  }
});
