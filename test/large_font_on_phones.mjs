#!/usr/bin/env node
// Plays on phones, with the browser's font set larger than the usual 16 pixels. It fails unless each
// question and reveal fits its window.
import assert from "node:assert/strict";
import { withTab } from "./browser/chromium.mjs";
import { answer, goOn, pickCord, startGame } from "./browser/playing.mjs";
import { startPractice } from "./browser/practice.mjs";
import { assertInSight, smallestWindows } from "./browser/sight.mjs";

const phones = [...smallestWindows, [667, 375], [844, 390]];

await withTab(process.env.SITE, async (tab) => {
  await tab.reduceMotion();
  for (const font of [20, 24]) {
    await tab.setFont(font);
    await tab.visit("/?game=22&round=6");
    await assertInSight(tab, phones, `a link's pair at ${font} pixels`);
    await tab.leaveBy("Cord B");
    assert.equal(await tab.textOf("h2"), "Right! B is the knot.");
    await assertInSight(tab, phones, `its verdict at ${font} pixels`);
  }

  await startGame(tab, 4242, "Play");
  for (let round = 1; round <= 12; round++) {
    await tab.waitFor(".clock");
    await assertInSight(tab, [[568, 320]], `round ${round}`);
    await answer(tab);
    await assertInSight(tab, [[568, 320]], `the verdict of round ${round}`);
    await goOn(tab);
  }

  // The results follow the browser's font, and a cord that's pulled again doesn't lose its place.
  await tab.waitFor(".summary");
  await tab.run(() => document.querySelector("[aria-label^='Round 12:']").scrollIntoView());
  await pickCord(tab, 12);
  await assertInSight(tab, [[568, 320]], "a cord that's pulled again");
  await tab.leaveBy("Close");
  await tab.resize(568, 320);
  const { font, isInView } = await tab.run(() => {
    const { top, bottom } = document.querySelector("[aria-label^='Round 12:']").getBoundingClientRect();
    return { font: getComputedStyle(document.body).fontSize, isInView: top > -1 && bottom < innerHeight + 1 };
  });

  assert(font === "24px" && isInView, "the results aren't as they were");

  await startPractice(tab, "fold", 5);
  await assertInSight(tab, phones, "practice");
});
