#!/usr/bin/env node
// Times the workshop's largest claps in the built page. A page test can't, since its clock stands
// still while the page works.
import assert from "node:assert/strict";
import { inPage, runChecks } from "./support/chromium.mjs";

const at = (x, y) => ({ x, y });
const wall = (x1, y1, x2, y2) => ({ wall: { from: at(x1, y1), to: at(x2, y2) } });
const columns = (xs, ys) => xs.flatMap((x) => ys.map((y) => ({ column: at(x, y) })));

const crowd = {
  pieces: [
    wall(30, 16, 38, 16), wall(38, 16, 38, 24), wall(38, 24, 30, 24), wall(30, 24, 30, 16),
    ...columns([31, 33, 35, 37], [17, 18.5, 22, 23]),
  ],
  stance: { from: at(32, 20), bearing: 70 },
  friend: at(36, 20.5),
};

// A search for the slowest plaza without columns ended at this one.
const maze = {
  pieces: [
    { stairway: { foot: at(43.5, 23.5), uphill: at(1, 0), width: 19, steps: 64, tread: 0.32, rise: 0.24 } },
    { curve: { center: at(30, 23), radius: 3, from: 334, to: 158 } },
    wall(40.5, 33, 28.5, 20), wall(35.5, 0.5, 43.5, 5.5), wall(39.5, 5, 29, 26),
    wall(42, 25, 33, 34), wall(23, 7.5, 36, 14.5), wall(33, 32, 42, 26),
    wall(42.5, 14.5, 40, 12), wall(25, 18, 39, 32.5), wall(31.5, 21, 26, 25.5),
    wall(43.5, 15, 40, 15.5), wall(37.5, 24, 38.5, 24), wall(36, 31.5, 40, 32),
  ],
  stance: { from: at(36.31, 23.39), bearing: 151 },
  friend: at(33.71, 19.09),
};

const fullMaze = {
  ...maze,
  pieces: [...maze.pieces, ...columns([39, 40, 41, 42], [17, 18.5, 20, 21.5])],
};

// A search for the slowest plaza with columns that isn't refused ended at this one.
const bowl = {
  pieces: [
    { stairway: { foot: at(23.5, 22.5), uphill: at(1, 0), width: 16.5, steps: 72, tread: 0.33, rise: 0.31 } },
    { curve: { center: at(18.5, 23), radius: 4.5, from: 169, to: 346 } },
    { column: at(15, 22.5) }, { column: at(21, 20.5) },
  ],
  stance: { from: at(20.5, 18.3), bearing: 232 },
  friend: at(18.6, 19.3),
};

const checks = {
  async "a crowd of columns is refused within three seconds"() {
    const { milliseconds, isRefused } = await quickest(crowd);
    assert(isRefused && milliseconds < 3000, `refused: ${isRefused}, in ${milliseconds} ms`);
  },

  async "with every piece that's allowed, a clap starts or is refused within three seconds"() {
    const { milliseconds } = await quickest(fullMaze);
    assert(milliseconds < 3000, `it took ${milliseconds} ms`);
  },

  async "the slowest plaza with columns starts within three seconds, scouts and all"() {
    const { milliseconds, paths } = await quickest(bowl);
    assert(paths > 2800 && milliseconds < 3000, `${paths} paths, in ${milliseconds} ms`);
  },

  async "a plaza without columns isn't refused, though it has thousands of paths"() {
    const { milliseconds, paths } = await quickest(maze);
    assert(paths > 4000 && milliseconds < 3000, `${paths} paths, in ${milliseconds} ms`);
  },

  async "with its columns off, the fullest plaza has as many paths as without them"() {
    const off = fullMaze.pieces.flatMap((piece, index) => (piece.column ? [index] : []));
    assert.equal((await clapIn({ ...fullMaze, off })).paths, (await clapIn(maze)).paths);
  },
};

// Other tests share the machine, so a slow clap gets a few more tries.
async function quickest(plan) {
  for (let tries = 1; ; tries++) {
    const clap = await clapIn(plan);
    if (clap.milliseconds < 3000 || tries === 5) return clap;
  }
}

async function clapIn(plan) {
  const clap = await inPage(timeClap, [], { workshop: JSON.stringify(plan) });
  console.log(JSON.stringify(clap));
  assert.equal(clap.pieces, plan.pieces.length, "the plaza should have been loaded");
  return clap;
}

// This runs in the page. The time is from the press to the first frame that shows what came of it.
async function timeClap() {
  const text = (selector) => document.querySelector(selector)?.textContent ?? "";
  await press("Workshop");
  const start = performance.now();
  await press("Clap");
  await new Promise((resolve) => requestAnimationFrame(() => setTimeout(resolve)));
  const milliseconds = Math.round(performance.now() - start);

  const isRefused = text("#outcome").includes("too intricate");
  if (!isRefused) await press("Skip to sound");
  const paths = Number(text("#tally").replace(/\D/g, ""));
  const pieces = document.querySelectorAll("[aria-label=Piece] option").length;
  return { milliseconds, isRefused, paths, pieces };
}

await runChecks(checks);
