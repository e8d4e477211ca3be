#!/usr/bin/env node
// Deals a link's cord and a practice cord with a worker, and again when the worker can't be started.
// It fails unless a worker answers just the first time, and the page shows the same cords.
import assert from "node:assert/strict";
import { withTab } from "./browser/chromium.mjs";
import { startPractice } from "./browser/practice.mjs";

// This runs in the page, before it loads.
function watchWorkers(canStart) {
  window.hasWorkerAnswered = false;
  window.Worker = class extends Worker {
    constructor(script, options) {
      if (!canStart) throw new DOMException("The script can't be loaded.", "SecurityError");
      super(script, options);
      this.addEventListener("message", () => (window.hasWorkerAnswered = true));
    }
  };
}

async function cordShown(tab, canStart) {
  await tab.waitFor(".question");
  assert.equal(await tab.run(() => window.hasWorkerAnswered), canStart);
  return tab.run(() => document.querySelector(".picture").innerHTML);
}

async function cordsDealt(tab, { canStart }) {
  const stopWatching = await tab.runBeforeLoad(watchWorkers, canStart);
  await tab.visit("/?game=4242&round=2");
  const linked = await cordShown(tab, canStart);
  await startPractice(tab, "curl", 1);
  const practiced = await cordShown(tab, canStart);
  await stopWatching();
  return [linked, practiced];
}

await withTab(process.env.SITE, async (tab) => {
  const usual = await cordsDealt(tab, { canStart: true });
  assert.deepEqual(await cordsDealt(tab, { canStart: false }), usual);
});
