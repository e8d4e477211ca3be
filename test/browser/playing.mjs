// Steps of a game, for the scripts that look at the built site.

export async function startGame(tab, number, button = "Play with no clock") {
  await tab.visit(`/?game=${number}`);
  await tab.click(button);
}

// Says whether the lone cord, or cord A of a pair, is the knot.
export const answer = (tab, isKnot = true) => tab.leaveBy(isKnot ? /^(Knot|Cord A)$/ : /^(No knot|Cord B)$/);

// Goes from a verdict to the next question, or after a game's last one to the results.
export const goOn = (tab) => tab.leaveBy(/^(Next cord|See how you did)$/);

// Picks a cord in the results, to pull it again. The round counts from 1.
export const pickCord = (tab, round) => tab.click(new RegExp(`^Round ${round}:`));
