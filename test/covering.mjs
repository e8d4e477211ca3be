#!/usr/bin/env node
// Checks that nothing covers a crossing or the ring, all through every reveal of some games.
import { withTab } from "./browser/chromium.mjs";
import { dragInEachWindow } from "./browser/dragging.mjs";

// For a longer search, name other games, as in `node test/covering.mjs 1 2 3`.
const games = process.argv.length > 2 ? process.argv.slice(2) : [4242];

await withTab(process.env.SITE, async (tab) => {
  for (const game of games) {
    await tab.visit(`/?game=${game}`);
    await tab.click(".title button:not(.primary)");
    for (let round = 1; round <= 12; round++) {
      await tab.leaveBy(".choice");
      await tab.waitFor(".reveal");
      await dragInEachWindow(tab, `game ${game}, round ${round}`);
      if (await tab.run(() => document.querySelector("[aria-pressed]") !== null)) {
        await tab.click("[aria-pressed]");
        await dragInEachWindow(tab, `game ${game}, round ${round} with its twin`);
      }

      await tab.leaveBy(".exit");
    }

    // The results have a smaller reveal, in a dialog. A shared link makes it smaller again.
    for (const round of [5, 10]) {
      await tab.click(`.tile:nth-child(${round})`);
      await tab.waitFor(".reveal");
      await dragInEachWindow(tab, `game ${game}, the review of round ${round}`);
      await tab.click(".share");
      await tab.waitFor(".address");
      await dragInEachWindow(tab, `game ${game}, round ${round} once it's shared`);
      await tab.leaveBy(".exit");
    }
  }
});
