// Drags the slider through a reveal, in windows of many shapes. It fails if a caption or a name lies
// on a crossing or the ring, or if any of those is cut off.
import assert from "node:assert/strict";

export const windows = [[320, 568], [375, 553], [390, 844], [554, 553], [568, 320], [667, 375], [1280, 800]];

// This runs in the page. It returns the first fault that it finds, or nothing.
async function drag(stride) {
  // These are in the picture's units. A crossing's gaps end this far from its middle.
  const gapReach = 20;
  const ringReach = 34;

  function crossingsOf(line) {
    const dots = line.getAttribute("points").split(" ").map((dot) => dot.split(",").map(Number));
    const side = (from, to, dot) => {
      return (to[0] - from[0]) * (dot[1] - from[1]) - (to[1] - from[1]) * (dot[0] - from[0]);
    };

    const spots = [];
    for (let one = 1; one < dots.length; one++) {
      for (let other = one + 2; other < dots.length; other++) {
        const [a, b, c, d] = [dots[one - 1], dots[one], dots[other - 1], dots[other]];
        if (side(a, b, c) > 0 === side(a, b, d) > 0) continue;
        if (side(c, d, a) > 0 === side(c, d, b) > 0) continue;
        const share = side(c, d, a) / (side(c, d, a) - side(c, d, b));
        spots.push([a[0] + (b[0] - a[0]) * share, a[1] + (b[1] - a[1]) * share]);
      }
    }

    return spots;
  }

  function squareAround([x, y], reach, toScreen) {
    const middle = new DOMPoint(x, y).matrixTransform(toScreen);
    const half = reach * Math.hypot(toScreen.a, toScreen.b);
    return new DOMRect(middle.x - half, middle.y - half, 2 * half, 2 * half);
  }

  const overlap = (a, b) => a.left < b.right && b.left < a.right && a.top < b.bottom && b.top < a.bottom;

  // Layout rounds to a 64th of a pixel.
  const holds = (a, b) => Math.max(a.left - b.left, b.right - a.right, a.top - b.top, b.bottom - a.bottom) < 0.05;

  function faultIn(place, { isSettled }) {
    const line = place.querySelector(".whole");
    const toScreen = line.getScreenCTM();
    const sights = crossingsOf(line).map((spot) => squareAround(spot, gapReach, toScreen));
    for (const { cx, cy } of place.querySelectorAll(".ring")) {
      sights.push(squareAround([cx.baseVal.value, cy.baseVal.value], ringReach, toScreen));
    }

    const mat = place.getBoundingClientRect();
    if (!sights.every((sight) => holds(mat, sight))) return "a crossing or the ring is cut off";
    if (!place.querySelector(".caption")?.checkVisibility()) return "there's no caption";
    const labels = [...place.querySelectorAll(".name, .caption"), ...document.querySelectorAll(".words, dialog .notice")];
    for (const label of labels) {
      const box = label.getBoundingClientRect();
      const says = `"${label.textContent}"`;
      if (sights.some((sight) => overlap(sight, box))) return `${says} covers a crossing or the ring`;
      if (!isSettled || !place.contains(label)) continue;
      if (!holds(mat, box) || label.scrollWidth > label.clientWidth) return `${says} is cut off`;
      if (labels.some((other) => other !== label && overlap(box, other.getBoundingClientRect()))) {
        return `${says} is covered`;
      }
    }
  }

  const slider = document.querySelector("input[type=range]");
  for (let frame = 0; frame <= Number(slider.max); frame += stride) {
    slider.value = frame;
    slider.dispatchEvent(new Event("input", { bubbles: true }));
    await scheduler.yield();

    // A stamp is at its largest as it comes down.
    const faults = (moment) => [...document.querySelectorAll(".place")].map((place) => faultIn(place, moment));
    const stamping = document.querySelector(".mat").getAnimations({ subtree: true });
    const early = stamping.length > 0 ? faults({ isSettled: false }) : [];
    for (const animation of stamping) animation.finish();
    const fault = [...early, ...faults({ isSettled: true })].find(Boolean);
    if (fault) return `${fault}, at frame ${frame}`;
  }
}

export async function dragInEachWindow(tab, reveal, sizes = windows) {
  for (const [width, height] of sizes) {
    await tab.resize(width, height);

    // A motion has 42 frames, so this stride lands on the start and the end of each.
    const fault = await tab.run(drag, 7);
    assert(fault === undefined, `${reveal}, ${width} by ${height}: ${fault}`);
  }
}
