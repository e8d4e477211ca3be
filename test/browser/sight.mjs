// Checks that all of a question or a reveal can be seen and pressed.
import assert from "node:assert/strict";

export const smallestWindows = [[320, 568], [375, 553], [568, 320]];

// This runs in the page. It returns the first fault that it finds, or nothing.
function faultInRound() {
  const screen = document.querySelector("dialog[open]") ?? document.documentElement;
  if (screen.scrollHeight > screen.clientHeight || screen.scrollWidth > screen.clientWidth) return "it scrolls";

  // Layout rounds to a 64th of a pixel.
  const slack = 0.05;
  const holds = (a, b) => Math.max(a.left - b.left, b.right - a.right, a.top - b.top, b.bottom - a.bottom) < slack;
  const overlap = (a, b) => Math.min(b.right - a.left, a.right - b.left, b.bottom - a.top, a.bottom - b.top) > slack;

  // A narrow window clips the page's name away, and leaves it for screen readers.
  const parts = [...screen.querySelectorAll("header > *, .place, .prompt > *, .words > *, .round :is(button, input)")]
    .filter((part) => getComputedStyle(part).clipPath === "none");

  for (const part of parts) {
    const box = part.getBoundingClientRect();
    const says = `${part.localName}.${part.classList[0]} "${part.textContent}"`;
    if (!holds(new DOMRect(0, 0, innerWidth, innerHeight), box)) return `${says} is out of view`;
    if (!part.matches(".place") && part.scrollWidth > part.clientWidth) return `${says} is too narrow for its words`;
    if (parts.some((other) => other !== part && overlap(box, other.getBoundingClientRect()))) {
      return `${says} overlaps another part`;
    }

    // This finds whatever else is on top, even if it's no part of the game.
    for (const across of [0.2, 0.5, 0.8]) {
      for (const down of [0.2, 0.5, 0.8]) {
        const top = document.elementFromPoint(box.x + across * box.width, box.y + down * box.height);
        if (!part.contains(top)) return `${says} is under "${top?.textContent}"`;
      }
    }
  }
}

export async function assertInSight(tab, windows, what) {
  await tab.waitFor(".round:not(:has([inert]))");
  for (const [width, height] of windows) {
    await tab.resize(width, height);
    const fault = await tab.run(faultInRound);
    assert(fault === undefined, `${what}, ${width} by ${height}: ${fault}`);
  }
}
