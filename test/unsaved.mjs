#!/usr/bin/env node
// Plays a game, a cord's link and practice in browsers that can't save, and in one that can. It
// fails if any part of a question or a reveal is covered or out of view, or unless each verdict has
// a readable warning just when the browser can't save.
import assert from "node:assert/strict";
import { withTab } from "./browser/chromium.mjs";
import { answer, startGame } from "./browser/playing.mjs";
import { assertInSight, smallestWindows } from "./browser/sight.mjs";

const warning = "Your changes couldn't be saved on this device.";
const windows = [...smallestWindows, [667, 375], [736, 512], [1280, 800]];
const leastContrast = 4.5;

// Each of these runs in the page, before it loads.
const storages = {
  working: () => localStorage.clear(),
  full: () => {
    localStorage.clear();
    for (let size = 1 << 23; size >= 1; size >>= 1) {
      try {
        localStorage.setItem("filler", (localStorage.getItem("filler") ?? "") + "x".repeat(size));
      } catch {
        // That much didn't fit, but half of it may.
      }
    }
  },
  blocked: () => {
    for (const name of ["localStorage", "sessionStorage", "indexedDB"]) {
      Object.defineProperty(window, name, {
        get() {
          throw new DOMException("Access is denied for this document.", "SecurityError");
        },
      });
    }
  },
};

// This runs in the page. It gives the contrast of these words, or nothing if they aren't shown.
function contrastOf(words) {
  const shown = [...document.querySelectorAll("body *")].findLast((part) => part.textContent === words);
  if (!shown?.checkVisibility()) return;
  let behind = shown;
  while (getComputedStyle(behind).backgroundColor === "rgba(0, 0, 0, 0)") behind = behind.parentElement;
  const luminances = [getComputedStyle(shown).color, getComputedStyle(behind).backgroundColor].map((color) => {
    const [red, green, blue] = color.match(/[\d.]+/g).map((channel) => ((Number(channel) + 14) / 269) ** 2.4);
    return 0.2126 * red + 0.7152 * green + 0.0722 * blue + 0.05;
  });

  return Math.max(...luminances) / Math.min(...luminances);
}

async function playRounds(tab, storage, count, what, exit = "Next cord") {
  for (let round = 1; round <= count; round++) {
    const where = `${what} with ${storage} storage, cord ${round}`;
    await assertInSight(tab, windows, where);
    await answer(tab);
    await assertInSight(tab, windows, `${where}, once it's answered`);
    const contrast = await tab.run(contrastOf, warning);
    assert(storage === "working" ? contrast === undefined : contrast >= leastContrast, `${where}: contrast ${contrast}`);
    await tab.leaveBy(exit);
  }
}

await withTab(process.env.SITE, async (tab) => {
  await tab.reduceMotion();
  for (const [storage, prepare] of Object.entries(storages)) {
    const stopPreparing = await tab.runBeforeLoad(prepare);

    // Round 6 is the first pair.
    await startGame(tab, 4242);
    await playRounds(tab, storage, 6, "a game");

    // This is a free cord with slip loops, which has the longest verdict.
    await tab.visit("/?game=4242&round=5");
    await playRounds(tab, storage, 1, "a link", "Back to the start");

    await tab.click("Practice");
    await tab.click("Practice curls");
    await playRounds(tab, storage, 2, "practice");
    await stopPreparing();
  }
});
