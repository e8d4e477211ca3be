#!/usr/bin/env node
// Checks that nothing covers a crossing or the ring, all through every reveal of some games.
import { withTab } from "./browser/chromium.mjs";
import { dragInEachWindow } from "./browser/dragging.mjs";
import { answer, goOn, pickCord, startGame } from "./browser/playing.mjs";

// For a longer search, name other games, as in `node test/covering.mjs 1 2 3`.
const games = process.argv.length > 2 ? process.argv.slice(2) : [4242];

await withTab(process.env.SITE, async (tab) => {
  for (const game of games) {
    await startGame(tab, game);
    for (let round = 1; round <= 12; round++) {
      await answer(tab);
      await tab.waitFor(".reveal");
      await dragInEachWindow(tab, `game ${game}, round ${round}`);
      if (await tab.run(() => document.querySelector("[aria-pressed]") !== null)) {
        await tab.click("Show its twin");
        await dragInEachWindow(tab, `game ${game}, round ${round} with its twin`);
      }

      await goOn(tab);
    }

    // The results have a smaller reveal, in a dialog. A shared link makes it smaller again.
    for (const round of [5, 10]) {
      await pickCord(tab, round);
      await tab.waitFor(".reveal");
      await dragInEachWindow(tab, `game ${game}, the review of round ${round}`);
      await tab.click("Share this cord");
      await tab.waitFor(".address");
      await dragInEachWindow(tab, `game ${game}, round ${round} once it's shared`);
      await tab.leaveBy("Close");
    }
  }
});
