#!/usr/bin/env node
// Measures a pair's question in a few windows. The other scripts ask only that it fits, and this one
// fails if the page's font or a mat has changed its size at all.
import assert from "node:assert/strict";
import { withTab } from "./browser/chromium.mjs";

// With the browser's font at 24 pixels.
const pageFonts = [
  { window: [667, 375], pixels: 16 },
  { window: [844, 390], pixels: 18 },
  { window: [412, 732], pixels: 19 },
  { window: [740, 420], pixels: 20 },
  { window: [1024, 600], pixels: 24 },
];

const mats = [
  { window: [320, 568], font: 16, size: [304, 227] },
  { window: [320, 568], font: 24, size: [304, 227] },
  { window: [568, 320], font: 16, size: [280, 236] },
  { window: [568, 320], font: 24, size: [280, 236] },
  { window: [844, 390], font: 16, size: [412, 250] },
  { window: [1280, 800], font: 24, size: [603, 496] },
];

// These two run in the page.
const pageFont = () => parseFloat(getComputedStyle(document.documentElement).fontSize);

function matSizes() {
  const boxes = [...document.querySelectorAll(".place")].map((mat) => mat.getBoundingClientRect());
  return boxes.map(({ width, height }) => [Math.round(width), Math.round(height)]);
}

await withTab(process.env.SITE, async (tab) => {
  await tab.setFont(24);
  await tab.visit("/?game=22&round=6");
  await tab.waitFor(".question");
  for (const { window, pixels } of pageFonts) {
    await tab.resize(...window);
    assert.deepEqual({ window, pixels: await tab.run(pageFont) }, { window, pixels });
  }

  for (const { window, font, size } of mats) {
    await tab.setFont(font);
    await tab.resize(...window);
    assert.deepEqual({ window, font, sizes: await tab.run(matSizes) }, { window, font, sizes: [size, size] });
  }
});
