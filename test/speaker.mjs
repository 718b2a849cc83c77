#!/usr/bin/env node
// Records what the built page plays in Chromium. A page test can't, since its fake takes the place
// of speaker.stet. Here only the loudspeaker is replaced, by a context that renders into memory.
import assert from "node:assert/strict";
import { spawn } from "node:child_process";
import { once } from "node:events";
import { mkdtemp, readFile, rm } from "node:fs/promises";
import { createServer } from "node:http";
import { tmpdir } from "node:os";
import { extname, join } from "node:path";

const checks = {
  async "the stairway plays the clap, and a copy for each step at its time and strength"() {
    const heard = await record(48_000, ["Clap", "Skip to sound"]);
    const clap = heard.slice(0, 576);
    assert(0.1 < peak(clap) && peak(heard) < 1, "it should be audible, and not clip");

    // The player is 30 m from 72 steps. Their own clap is 3 dB louder than the nearest step's echo.
    const meters = (step) => 2 * Math.hypot(30 + 0.3 * (step - 1), 0.3 * step - 1.5);
    const expected = heard.map((_, i) => clap[i] ?? 0);
    for (let step = 1; step <= 72; step++) {
      const micros = Math.floor((Math.round(meters(step) * 1000) * 1000) / 343);
      const start = Math.round(micros * 0.048);
      const pressure = (10 ** (-3 / 20) * meters(1)) / meters(step);
      clap.forEach((sample, i) => (expected[start + i] += pressure * sample));
    }

    assertAlike(heard, expected);
  },

  async "on a device with another sample rate, the echoes come at the same times"() {
    const heard = await record(44_100, ["Clap", "Skip to sound"]);
    const first = heard.findIndex((sample, i) => i > 600 && sample !== 0) / 44.1;
    const end = heard.findLastIndex((sample) => sample !== 0) / 44.1;

    // The paths are from 60.05 to 110.19 m long, and a clap lasts 12 ms.
    assert(Math.abs(first - 175.07) < 0.1, `the first echo came after ${first} ms`);
    assert(Math.abs(end - 333.26) < 0.1, `the last echo ended after ${end} ms`);
  },

  async "hearing it again cuts off the sound that was playing"() {
    assertAlike(
      await record(48_000, ["Clap", "Skip to sound", "Hear it again"]),
      await record(48_000, ["Clap", "Skip to sound"]),
    );
  },

  async "leaving a plaza silences its echo"() {
    assert.equal(peak(await record(48_000, ["Clap", "Skip to sound", "Flutter"])), 0);
  },

  async "a friend whom no path reaches hears nothing"() {
    assert.equal(peak(await record(48_000, ["Whisper", "Clap", "Skip to sound"])), 0);
  },
};

function peak(samples) {
  return samples.reduce((most, sample) => Math.max(most, Math.abs(sample)), 0);
}

function assertAlike(heard, expected) {
  const tolerance = peak(expected) / 1000;
  const at = heard.findIndex((sample, i) => !(Math.abs(sample - expected[i]) <= tolerance));
  assert(at < 0, `sample ${at} is ${heard[at]}, and should be ${expected[at]}`);
}

// This runs in the page. The recorder's clock stands still until every button has been pressed.
async function pressAndRecord(sampleRate, labels) {
  const recorder = new OfflineAudioContext(1, sampleRate, sampleRate);
  let isAwake = false;
  recorder.resume = async () => void (isAwake = true);
  window.AudioContext = function () {
    return recorder;
  };

  const pause = () => new Promise((resolve) => setTimeout(resolve, 50));
  const find = (label) =>
    [...document.querySelectorAll("button:enabled, [role=tab]")].find(
      (button) => button.textContent.trim() === label,
    );
  for (const label of labels) {
    for (let tries = 0; !find(label); tries++) {
      if (tries === 400) throw new Error(`there's no button "${label}"`);
      await pause();
    }

    find(label).click();
    await pause();
  }

  if (!isAwake) throw new Error("the page never asked for its sound to be allowed");
  return [...(await recorder.startRendering()).getChannelData(0)];
}

// The first second of sound from a fresh page, once these buttons have been pressed.
async function record(sampleRate, labels) {
  const { targetId } = await send("Target.createTarget", { url: "about:blank" });
  const { sessionId } = await send("Target.attachToTarget", { targetId, flatten: true });
  await send("Page.enable", {}, sessionId);
  const loaded = next(`${sessionId} Page.loadEventFired`);
  await send("Page.navigate", { url: `http://127.0.0.1:${server.address().port}/` }, sessionId);
  await loaded;

  const expression = `(${pressAndRecord})(${sampleRate}, ${JSON.stringify(labels)})`;
  const options = { expression, awaitPromise: true, returnByValue: true };
  const { result, exceptionDetails } = await send("Runtime.evaluate", options, sessionId);
  await send("Target.closeTarget", { targetId });
  if (exceptionDetails) throw new Error(result.description);
  return result.value;
}

const types = { ".html": "text/html", ".js": "text/javascript", ".css": "text/css" };
const server = createServer(async (request, response) => {
  const file = new URL(request.url, "http://127.0.0.1").pathname.replace(/\/$/, "/index.html");
  const body = await readFile(join(process.env.SITE, file)).catch(() => null);
  response.writeHead(body ? 200 : 404, { "content-type": types[extname(file)] ?? "text/plain" });
  response.end(body);
});
await once(server.listen(0, "127.0.0.1"), "listening");

// Chromium keeps its sandbox, unless that has been turned off for Stet's own page tests.
const profile = await mkdtemp(join(tmpdir(), "speaker-"));
const flags = ["--headless", "--remote-debugging-pipe", "--disable-background-networking"];
if (process.env.STET_NO_BROWSER_SANDBOX === "1") flags.push("--no-sandbox");
const chromium = spawn(
  process.env.CHROME || process.env.CHROME_PATH || "chromium",
  [...flags, `--user-data-dir=${profile}`],
  { stdio: ["ignore", "ignore", "ignore", "pipe", "pipe"], timeout: 120_000 },
);

// Its DevTools protocol is JSON, with a zero byte after each message.
const awaited = new Map();
let lastId = 0;
let unread = "";
chromium.stdio[4].setEncoding("utf8").on("data", (text) => {
  const messages = (unread + text).split("\0");
  unread = messages.pop();
  for (const message of messages.map((json) => JSON.parse(json))) {
    awaited.get(message.id ?? `${message.sessionId} ${message.method}`)?.(message);
  }
});

function next(key) {
  return new Promise((resolve) => awaited.set(key, resolve));
}

async function send(method, params, sessionId) {
  chromium.stdio[3].write(JSON.stringify({ id: ++lastId, method, params, sessionId }) + "\0");
  const { result, error } = await next(lastId);
  if (error) throw new Error(`${method}: ${error.message}`);
  return result;
}

for (const [title, check] of Object.entries(checks)) {
  try {
    await check();
    console.log(`passed: ${title}`);
  } catch (error) {
    console.error(`FAILED: ${title}: ${error.message}`);
    process.exitCode = 1;
  }
}

send("Browser.close");
await once(chromium, "exit");
server.close();
await rm(profile, { recursive: true, force: true, maxRetries: 10 });
