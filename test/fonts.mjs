#!/usr/bin/env node
// Plays with the browser's font set larger than the usual 16 pixels. It fails unless each question
// and reveal fits its window.
import assert from "node:assert/strict";
import { withTab } from "./browser/chromium.mjs";
import { startPractice } from "./browser/practice.mjs";
import { assertInSight, smallestWindows } from "./browser/sight.mjs";

const phones = [...smallestWindows, [667, 375], [844, 390]];

const verdictOf = (tab) => tab.run(() => document.querySelector("h2").textContent);

await withTab(process.env.SITE, async (tab) => {
  const features = [{ name: "prefers-reduced-motion", value: "reduce" }];
  await tab.send("Emulation.setEmulatedMedia", { features });
  for (const font of [20, 24]) {
    await tab.setFont(font);
    await tab.visit("/?game=22&round=6");
    await assertInSight(tab, phones, `a link's pair at ${font} pixels`);
    await tab.leaveBy(".choice:nth-of-type(2)");
    assert.equal(await verdictOf(tab), "Right! B is the knot.");
    await assertInSight(tab, phones, `its verdict at ${font} pixels`);
  }

  await tab.visit("/?game=4242");
  await tab.click(".title .primary");
  for (let round = 1; round <= 12; round++) {
    await tab.waitFor(".clock");
    await assertInSight(tab, [[568, 320]], `round ${round}`);
    await tab.leaveBy(".choice");
    await assertInSight(tab, [[568, 320]], `the verdict of round ${round}`);
    await tab.leaveBy(".exit");
  }

  // The results follow the browser's font, and a cord that's pulled again doesn't lose its place.
  await tab.waitFor(".summary");
  await tab.run(() => document.querySelector(".tile:last-child").scrollIntoView());
  await tab.click(".tile:last-child");
  await assertInSight(tab, [[568, 320]], "a cord that's pulled again");
  await tab.leaveBy(".exit");
  await tab.resize(568, 320);
  const { font, isInView } = await tab.run(() => {
    const { top, bottom } = document.querySelector(".tile:last-child").getBoundingClientRect();
    return { font: getComputedStyle(document.body).fontSize, isInView: top > -1 && bottom < innerHeight + 1 };
  });

  assert(font === "24px" && isInView, "the results aren't as they were");

  await startPractice(tab, "fold", 5);
  await assertInSight(tab, phones, "practice");
});
