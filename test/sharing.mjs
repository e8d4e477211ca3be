#!/usr/bin/env node
// Shares cords and a game on the smallest phone, in a browser that refuses to copy. A link then has
// to be copied by hand, so this fails unless it's shown, and a cord's can be selected by one press.
import assert from "node:assert/strict";
import { withTab } from "./browser/chromium.mjs";
import { answer, goOn, startGame } from "./browser/playing.mjs";

const [width, height] = [320, 568];

// Presses with the mouse, which only reaches what's in view and on top.
async function press(tab, selector) {
  const spot = await tab.run((wanted) => {
    const [box] = document.querySelector(wanted).getClientRects();
    return { x: box.x + box.width / 2, y: box.y + box.height / 2 };
  }, selector);

  for (const type of ["mousePressed", "mouseReleased"]) {
    await tab.send("Input.dispatchMouseEvent", { type, ...spot, button: "left", clickCount: 1 });
  }
}

// This runs in the page.
function look() {
  const [dialog, notice, mat] = ["dialog", "dialog .notice", ".mat"].map((part) => document.querySelector(part));
  const words = new Range();
  words.selectNodeContents(notice);
  const overflows = (part) => part.scrollWidth > part.clientWidth;
  return {
    origin: location.origin,
    notice: notice.textContent,
    selected: getSelection().toString(),
    words: words.getBoundingClientRect().toJSON(),
    dialog: dialog.getBoundingClientRect().toJSON(),
    mat: mat.getBoundingClientRect().toJSON(),
    scrollsSideways: [document.documentElement, dialog, notice].some(overflows),
  };
}

async function finishGame(tab, number) {
  await startGame(tab, number);
  for (let round = 1; round <= 12; round++) {
    await answer(tab);
    await goOn(tab);
  }
}

// The tile is pressed with the mouse, since a script's click wouldn't give it the focus.
async function shareCord(tab, round) {
  const tile = `[aria-label^="Round ${round}:"]`;
  await tab.run((wanted) => document.querySelector(wanted).scrollIntoView(), tile);
  await press(tab, tile);
  await tab.waitFor(".share:not([inert])");
  await press(tab, ".share");
  await tab.waitFor(".address");
}

async function checkCopyingByHand(tab) {
  await finishGame(tab, 77);
  await shareCord(tab, 12);
  await press(tab, ".address");

  const { origin, notice, selected, words, dialog, mat, scrollsSideways } = await tab.run(look);
  const link = `${origin}/?game=77&round=12`;
  assert.equal(notice, `Send this link, which deals this cord: ${link}`);
  assert.equal(selected, link);
  assert(!scrollsSideways, "something scrolls sideways");
  assert(0 <= dialog.left && dialog.right <= width && dialog.bottom <= height, "the dialog is cut off");
  assert(dialog.left <= words.left && words.right <= dialog.right && words.bottom <= dialog.bottom, "the link is cut off");
  assert(mat.bottom <= words.top, "the notice lies on the mat");
}

// The game's link and a cord's each have a notice of their own.
async function checkBothNotices(tab) {
  await finishGame(tab, 22);
  const link = `${await tab.run(() => location.origin)}/?game=22`;
  const gameNotice = `Send this link, which deals the same cords: ${link}`;
  await tab.click("Challenge a friend");
  await tab.waitFor(".notice:not(:empty)");
  assert.equal(await tab.textOf(".notice"), gameNotice);

  await shareCord(tab, 6);
  assert.equal(await tab.textOf("dialog .notice"), `Send this link, which deals this cord: ${link}&round=6`);
  for (const type of ["keyDown", "keyUp"]) {
    await tab.send("Input.dispatchKeyEvent", { type, key: "Escape", windowsVirtualKeyCode: 27 });
  }

  await tab.waitFor("main:not(:has(.round))");
  assert.match(await tab.run(() => document.activeElement.ariaLabel), /^Round 6:/);
  assert.equal(await tab.textOf(".notice"), gameNotice);
}

await withTab(process.env.SITE, async (tab) => {
  await tab.reduceMotion();
  await tab.resize(width, height, 2);
  await tab.send("Browser.setPermission", { permission: { name: "clipboard-write" }, setting: "denied" });
  await checkCopyingByHand(tab);
  await checkBothNotices(tab);
});
