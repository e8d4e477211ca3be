#!/usr/bin/env node
// Looks at each kind of question and reveal, with larger fonts and in windows of many sizes. It fails
// unless all of it is in sight, no text is smaller than with a 16-pixel font, and the text follows
// the browser where there's room.
import assert from "node:assert/strict";
import { withTab } from "./browser/chromium.mjs";
import { answer, goOn, pickCord, startGame } from "./browser/playing.mjs";
import { lift, startPractice } from "./browser/practice.mjs";
import { assertInSight, manyWindows, smallestWindows } from "./browser/sight.mjs";

// For a longer search in all the windows, name the fonts, as in
// `node test/every_font_and_window.mjs 17 20 24`.
const named = process.argv.slice(2).map(Number);
const fonts = named.length > 0 ? named : [18, 24];
const roomyWindows = [[768, 1100], [1024, 600], [1280, 800]];
const windows = [...smallestWindows, ...roomyWindows, ...manyWindows.filter((_, n) => named.length > 0 || n % 7 === 6)];

// This runs in the page.
function textSizes() {
  const sizeOf = (part) => parseFloat(getComputedStyle(part).fontSize);
  const hasText = (part) => [...part.childNodes].some((child) => child instanceof Text && child.length > 0);
  const texts = [...document.querySelectorAll("header *, .round *")].filter(hasText);
  return { root: sizeOf(document.documentElement), texts: texts.map((part) => [part.textContent, sizeOf(part)]) };
}

async function checkEveryFont(tab, screen) {
  const usual = new Map();
  for (const font of [16, ...fonts]) {
    await tab.setFont(font);
    for (const window of windows) {
      const what = `${screen} with a ${font}-pixel font`;
      await assertInSight(tab, [window], what);
      const { root, texts } = await tab.run(textSizes);
      if (font === 16) usual.set(window, texts);
      const where = `${what}, ${window.join(" by ")}`;
      assert(root === font || !roomyWindows.includes(window), `${where}: the text doesn't follow the browser`);
      for (const [n, [words, size]] of texts.entries()) {
        assert(size >= usual.get(window)[n][1], `${where}: "${words}" is smaller than at 16`);
      }
    }
  }
}

// A touch screen has taller buttons, which leave a verdict less room.
async function checkVerdict(tab, screen) {
  for (const enabled of [true, false]) {
    await tab.send("Emulation.setTouchEmulationEnabled", { enabled });
    await checkEveryFont(tab, enabled ? `${screen}, by touch,` : screen);
  }
}

// This runs in the page, before it loads. Every frame is at the same moment, so no clock runs out.
function stopTime() {
  const request = requestAnimationFrame;
  window.requestAnimationFrame = (draw) => request(() => draw(0));
}

await withTab(process.env.SITE, async (tab) => {
  await tab.reduceMotion();
  await tab.runBeforeLoad(stopTime);

  // Round 5 is a free cord with slip loops, which has the longest verdict. Round 6 is a pair.
  await startGame(tab, 4242, "Play");
  for (let round = 1; round <= 12; round++) {
    if (round === 5 || round === 6) await checkEveryFont(tab, `round ${round}`);
    await answer(tab);
    if (round === 5) await checkVerdict(tab, `the verdict of round ${round}`);
    await goOn(tab);
  }

  await pickCord(tab, 5);
  await checkEveryFont(tab, "a cord that's pulled again");

  for (const level of [4, 5]) {
    await startPractice(tab, "slip", level);
    await lift(tab);
    await checkEveryFont(tab, `practice at level ${level}`);
  }

  await answer(tab);
  await checkVerdict(tab, "a verdict in practice");
});
