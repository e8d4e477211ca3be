// Checks that all of a question or a reveal can be seen and pressed.
import assert from "node:assert/strict";

export const smallestWindows = [[320, 568], [375, 553], [568, 320]];

// The smallest windows, and those on each side of where the styles change.
const widths = [320, 375, 432, 554, 568, 608, 639, 640, 735, 736, 1088, 1440];
const heights = [320, 367, 368, 380, 419, 420, 511, 512, 553, 568, 687, 688, 720, 736, 880, 1100];
export const manyWindows = widths
  .flatMap((width) => heights.map((height) => [width, height]))
  .filter(([width, height]) => smallestWindows.some(([least, lowest]) => width >= least && height >= lowest));

// The next four functions run in the page. These two allow for layout's rounding to a 64th of a pixel.
const holds = (a, b) => Math.max(a.left - b.left, b.right - a.right, a.top - b.top, b.bottom - a.bottom) < 0.05;
const overlap = (a, b) => Math.min(b.right - a.left, a.right - b.left, b.bottom - a.top, a.bottom - b.top) > 0.05;

// Returns the first reason that a part of the screen can't be seen or pressed, or nothing.
function faultInParts(holds, overlap) {
  const screen = document.querySelector("dialog[open]") ?? document.documentElement;
  if (screen.scrollHeight > screen.clientHeight || screen.scrollWidth > screen.clientWidth) return "it scrolls";

  // A narrow window clips the page's name away, and leaves it for screen readers.
  const parts = [...screen.querySelectorAll("header > *, .place, .prompt > *, .words > *, .round :is(button, input)")]
    .filter((part) => getComputedStyle(part).clipPath === "none");

  for (const part of parts) {
    const box = part.getBoundingClientRect();
    const says = `${part.localName}.${part.classList[0]} "${part.textContent}"`;
    if (!holds(new DOMRect(0, 0, innerWidth, innerHeight), box)) return `${says} is out of view`;
    if (!part.matches(".place") && part.scrollWidth > part.clientWidth) return `${says} is too narrow for its words`;
    if (parts.some((other) => other !== part && overlap(box, other.getBoundingClientRect()))) {
      return `${says} overlaps another part`;
    }

    // This finds whatever else is on top, even if it's no part of the game.
    for (const across of [0.2, 0.5, 0.8]) {
      for (const down of [0.2, 0.5, 0.8]) {
        const top = document.elementFromPoint(box.x + across * box.width, box.y + down * box.height);
        if (!part.contains(top)) return `${says} is under "${top?.textContent}"`;
      }
    }
  }
}

// Returns the first reason that a question's mat wouldn't do for some tangle, or nothing. That's any
// tangle that it could have, and not just the one that it has.
function faultInMat(holds, overlap) {
  // These are in the picture's units. A tangle's beads keep between the cord's two ends, and the
  // cord with its dark edge reaches a little further.
  const [leftEnd, rightEnd, edgeReach, tableHeight] = [110, 850, 12, 640];
  const tangleCorners = [[leftEnd - edgeReach, 0], [rightEnd + edgeReach, tableHeight]];

  const answers = [...document.querySelectorAll(".choice")].map((answer) => answer.getBoundingClientRect());
  const places = answers.length > 0 ? [...document.querySelectorAll(".place")] : [];
  for (const [n, place] of places.entries()) {
    const picture = place.querySelector("svg");
    const [mat, room] = [place, picture].map((part) => part.getBoundingClientRect());
    if (!holds(mat, room)) return "a picture is cut off";

    // It's proved that no close-up is larger than 785 by 657, and that a gap is 6.
    const toScreen = picture.getScreenCTM();
    const isTurned = Math.abs(toScreen.b) > Math.abs(toScreen.a);
    const [along, across] = isTurned ? [room.height, room.width] : [room.width, room.height];
    if (6 * Math.min(along / 785, across / 657) < 2) return "a gap could be under two pixels";
    if (places.length === 1) continue;

    const name = place.querySelector(".name");
    const box = name.getBoundingClientRect();
    if (name.textContent !== "AB"[n] || !holds(mat, box) || name.scrollWidth > name.clientWidth) return "a name is cut off";
    if (document.elementFromPoint(box.x + box.width / 2, box.y + box.height / 2) !== name) return "a name is covered";

    // A close-up's tangle may fill its picture. On the whole table, it keeps between the cord's ends.
    const [from, to] = tangleCorners.map(([x, y]) => new DOMPoint(x, y).matrixTransform(toScreen));
    const reach = place.matches(".close-up") ? room : new DOMRect(from.x, from.y, to.x - from.x, to.y - from.y);
    if (overlap(box, reach)) return "a name could lie on a tangle";

    const isSideBySide = places[0].offsetTop === places[1].offsetTop;
    if (isSideBySide && (answers[n].left < mat.left || answers[n].right > mat.right)) return "an answer isn't under its cord";
  }
}

export async function assertInSight(tab, windows, what) {
  await tab.waitFor(".round:not(:has([inert]))");
  for (const [width, height] of windows) {
    await tab.resize(width, height);
    const fault = (await tab.run(faultInParts, holds, overlap)) ?? (await tab.run(faultInMat, holds, overlap));
    assert(fault === undefined, `${what}, ${width} by ${height}: ${fault}`);
  }
}
