#!/usr/bin/env node
// Records what the built page plays in Chromium. A page test can't, since its fake takes the place
// of speaker.stet. Here only the loudspeaker is replaced, by a context that renders into memory.
import assert from "node:assert/strict";
import { inPage, runChecks } from "./support/chromium.mjs";

const checks = {
  async "the stairway plays the clap, and a copy for each step at its time and strength"() {
    const heard = await record(48_000, ["Clap", "Skip to sound"]);
    const clap = heard.slice(0, 576);
    assert(0.1 < peak(clap) && peak(heard) < 1, "it should be audible, and not clip");

    // The player is 30 m from 72 steps. Their own clap is 3 dB louder than the nearest step's echo.
    const meters = (step) => 2 * Math.hypot(30 + 0.3 * (step - 1), 0.3 * step - 1.5);
    const expected = heard.map((_, i) => clap[i] ?? 0);
    for (let step = 1; step <= 72; step++) {
      const micros = Math.floor((Math.round(meters(step) * 1000) * 1000) / 343);
      const start = Math.round(micros * 0.048);
      const pressure = (10 ** (-3 / 20) * meters(1)) / meters(step);
      clap.forEach((sample, i) => (expected[start + i] += pressure * sample));
    }

    assertAlike(heard, expected);
  },

  async "on a device with another sample rate, the echoes come at the same times"() {
    const heard = await record(44_100, ["Clap", "Skip to sound"]);
    const first = heard.findIndex((sample, i) => i > 600 && sample !== 0) / 44.1;
    const end = heard.findLastIndex((sample) => sample !== 0) / 44.1;

    // The paths are from 60.05 to 110.19 m long, and a clap lasts 12 ms.
    assert(Math.abs(first - 175.07) < 0.1, `the first echo came after ${first} ms`);
    assert(Math.abs(end - 333.26) < 0.1, `the last echo ended after ${end} ms`);
  },

  async "hearing it again cuts off the sound that was playing"() {
    assertAlike(
      await record(48_000, ["Clap", "Skip to sound", "Hear it again"]),
      await record(48_000, ["Clap", "Skip to sound"]),
    );
  },

  async "leaving a plaza silences its echo"() {
    assert.equal(peak(await record(48_000, ["Clap", "Skip to sound", "Flutter"])), 0);
  },

  async "a friend whom no path reaches hears nothing"() {
    assert.equal(peak(await record(48_000, ["Whisper", "Clap", "Skip to sound"])), 0);
  },
};

function peak(samples) {
  return samples.reduce((most, sample) => Math.max(most, Math.abs(sample)), 0);
}

function assertAlike(heard, expected) {
  const tolerance = peak(expected) / 1000;
  const at = heard.findIndex((sample, i) => !(Math.abs(sample - expected[i]) <= tolerance));
  assert(at < 0, `sample ${at} is ${heard[at]}, and should be ${expected[at]}`);
}

// This runs in the page. The recorder's clock stands still until every button has been pressed.
async function pressAndRecord(sampleRate, labels) {
  const recorder = new OfflineAudioContext(1, sampleRate, sampleRate);
  let isAwake = false;
  recorder.resume = async () => void (isAwake = true);
  window.AudioContext = function () {
    return recorder;
  };

  for (const label of labels) await press(label);
  if (!isAwake) throw new Error("the page never asked for its sound to be allowed");
  return [...(await recorder.startRendering()).getChannelData(0)];
}

// The first second of sound from a fresh page, once these buttons have been pressed.
function record(sampleRate, labels) {
  return inPage(pressAndRecord, [sampleRate, labels]);
}

await runChecks(checks);
