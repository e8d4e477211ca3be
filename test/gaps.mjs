#!/usr/bin/env node
// Plays whole games on the built site, and lifts loops in practice. It reads each question and each
// stop from a screenshot. It takes the path of the cord from the page, but which strand is on top
// comes from the pixels alone.
import assert from "node:assert/strict";
import { withTab } from "./browser/chromium.mjs";
import { answer, goOn, startGame } from "./browser/playing.mjs";
import { lift, startPractice } from "./browser/practice.mjs";

const sittings = [
  // These two games have opposite answers in every round.
  { game: 900_007, width: 1280, height: 800, deviceScaleFactor: 1 },
  { game: 900_339, width: 360, height: 640, deviceScaleFactor: 2 },
  // In round 6, a loop reaches the corner where the cord's name is.
  { game: 66_576, width: 800, height: 380, deviceScaleFactor: 2 },
  // A small window on a desktop's screen has the fewest pixels for a gap.
  { game: 3, width: 740, height: 520, deviceScaleFactor: 1 },
  // In round 6, the pair is almost as tall as the table.
  { game: 22, width: 375, height: 553, deviceScaleFactor: 2 },
];

const drills = [
  { kind: "fold", level: 5, width: 320, height: 568, deviceScaleFactor: 2 },
  { kind: "coil", level: 5, width: 375, height: 553, deviceScaleFactor: 2 },
  { kind: "twist", level: 5, width: 568, height: 320, deviceScaleFactor: 2 },
  { kind: "slip", level: 4, width: 568, height: 320, deviceScaleFactor: 2 },
  { kind: "curl", level: 4, width: 1280, height: 800, deviceScaleFactor: 1 },
];

// Lengths are in the picture's units, in which the cord is 12 wide and a gap should be 6. Pixels
// blur the edges of a gap, so less of it than that is fully dark.
const step = 0.25;
const leastDarkGap = 4;
const gapReach = 20;
const leastContrast = 3;

// This runs in the page. It follows each cord, and gives the screenshot's luminance at every step.
async function trace(screenshot, step) {
  const bytes = Uint8Array.from(atob(screenshot), (letter) => letter.charCodeAt(0));
  const image = await createImageBitmap(new Blob([bytes]));
  const canvas = new OffscreenCanvas(image.width, image.height).getContext("2d");
  canvas.drawImage(image, 0, 0);
  const { data } = canvas.getImageData(0, 0, image.width, image.height);

  function luminanceAt(spot) {
    const [x, y] = [spot.x, spot.y].map((place) => Math.floor(place * devicePixelRatio));
    if (x < 0 || y < 0 || x >= image.width || y >= image.height) return 0;
    const linear = (channel) => ((data[4 * (y * image.width + x) + channel] + 14) / 269) ** 2.4;
    return 0.2126 * linear(0) + 0.7152 * linear(1) + 0.0722 * linear(2);
  }

  return [...document.querySelectorAll(".whole")].map((line) => {
    const toScreen = line.getScreenCTM();
    const corners = [...line.points];
    const links = [];
    const luminances = [];
    let start = 0;
    for (const [n, to] of corners.slice(1).entries()) {
      const from = { x: corners[n].x, y: corners[n].y };
      const [x, y] = [to.x - from.x, to.y - from.y];
      const length = Math.hypot(x, y);
      links.push({ from, x, y, start, length });
      while (luminances.length * step < start + length) {
        const share = (luminances.length * step - start) / length;
        const spot = { x: from.x + x * share, y: from.y + y * share };
        luminances.push(luminanceAt(new DOMPoint(spot.x, spot.y).matrixTransform(toScreen)));
      }

      start += length;
    }

    return { links, luminances };
  });
}

// Each time that the line goes through a crossing, in order, with how far along the line that is.
function passesOf(links) {
  const passes = [];
  for (const [n, one] of links.entries()) {
    for (const other of links.slice(n + 2)) {
      const apart = { x: other.from.x - one.from.x, y: other.from.y - one.from.y };
      const turn = one.x * other.y - one.y * other.x;
      const oneShare = (apart.x * other.y - apart.y * other.x) / turn;
      const otherShare = (apart.x * one.y - apart.y * one.x) / turn;
      if (!(0 <= oneShare && oneShare < 1 && 0 <= otherShare && otherShare < 1)) continue;
      const first = { along: one.start + oneShare * one.length };
      first.partner = { along: other.start + otherShare * other.length, partner: first };
      passes.push(first, first.partner);
    }
  }

  return passes.sort((one, other) => one.along - other.along);
}

// Marks each pass as over or under. A cord has to be broken on both sides of each strand that it
// goes under, and nowhere else.
function read({ links, luminances }) {
  const usual = luminances.toSorted((one, other) => one - other)[luminances.length >> 1];
  const darkPlaces = luminances.flatMap((luminance, n) => {
    return (usual + 0.05) / (luminance + 0.05) >= leastContrast ? [n * step] : [];
  });

  const darkBetween = (from, to) => darkPlaces.filter((at) => from <= at && at <= to).length * step;
  const passes = passesOf(links);
  for (const pass of passes) {
    const before = darkBetween(pass.along - gapReach, pass.along);
    const after = darkBetween(pass.along, pass.along + gapReach);
    pass.isOver = before + after === 0;
    assert(pass.isOver || Math.min(before, after) >= leastDarkGap, `gaps of ${before} and ${after}`);
  }

  assert(
    passes.every((pass) => pass.isOver !== pass.partner.isOver),
    "a crossing doesn't show just one strand on top",
  );

  // A close-up leaves out the two tails, which can't change the answer.
  const stray = darkPlaces.find((at) => {
    const isInGap = passes.some((pass) => Math.abs(at - pass.along) <= gapReach);
    return !isInGap && passes[0].along < at && at < passes.at(-1).along;
  });

  assert(stray === undefined, `the cord is broken or covered, ${stray} along it`);
  return passes;
}

// A knot's determinant is 1 only for a plain cord, among those that this game deals.
function isKnotted(passes) {
  const unders = passes.filter((pass) => !pass.isOver);
  const arcAt = (along) => unders.filter((under) => under.along < along).length % unders.length;
  const rows = unders.slice(1).map((under) => {
    const row = unders.map(() => 0);
    row[arcAt(under.partner.along)] += 2;
    row[arcAt(under.along)] -= 1;
    row[arcAt(under.along + step)] -= 1;
    return row.slice(1);
  });

  return Math.abs(determinant(rows)) !== 1;
}

function determinant([first, ...others]) {
  if (first === undefined) return 1;
  return first.reduce((sum, entry, column) => {
    if (entry === 0) return sum;
    const minor = determinant(others.map((row) => row.toSpliced(column, 1)));
    return sum + (column % 2 === 0 ? entry : -entry) * minor;
  }, 0);
}

async function playRound(tab) {
  await tab.waitFor(".question");
  await answerRight(tab, await knotsShown(tab));
}

async function liftEveryLoop(tab) {
  const knots = await knotsShown(tab);
  while (await lift(tab)) assert.deepEqual(await knotsShown(tab), knots);
  await answerRight(tab, knots);
}

async function knotsShown(tab) {
  const { data } = await tab.send("Page.captureScreenshot");
  const knots = (await tab.run(trace, data, step)).map((cord) => isKnotted(read(cord)));
  assert(knots.length === 1 || knots[0] !== knots[1], "a pair doesn't show just one knot");
  return knots;
}

async function answerRight(tab, knots) {
  await answer(tab, knots[0]);
  await tab.waitFor(".exit");
  assert.match(await tab.textOf("h2"), /^Right!/);
  await goOn(tab);
}

await withTab(process.env.SITE, async (tab) => {
  await tab.skipPauses();
  await tab.reduceMotion();
  for (const { game, width, height, deviceScaleFactor } of sittings) {
    await tab.resize(width, height, deviceScaleFactor);
    await startGame(tab, game);
    for (let round = 1; round <= 12; round++) {
      await playRound(tab).catch((cause) => {
        throw new Error(`game ${game}, round ${round}, ${width} pixels wide`, { cause });
      });
    }

    await tab.waitFor(".summary");
  }

  for (const { kind, level, width, height, deviceScaleFactor } of drills) {
    await tab.resize(width, height, deviceScaleFactor);
    await startPractice(tab, kind, level);
    await liftEveryLoop(tab).catch((cause) => {
      throw new Error(`${kind} at level ${level}, ${width} pixels wide`, { cause });
    });
  }
});
