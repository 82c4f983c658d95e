#!/usr/bin/env node
// Checks which notes the built site starts, and when, which a page test can't see.
import assert from "node:assert/strict";
import { setTimeout as sleep } from "node:timers/promises";
import { click, inChromium, inPage, open, openBlankTab, send, until, waitFor } from "./support/driver.mjs";
import { clickPoints, press, swipe, waitForPip } from "./support/player.mjs";

// Runs before the page's own code, and keeps each note that's started. `wait` is how long the note
// was left waiting for the sound to run, in milliseconds, and `delay` is how far ahead it was set, in
// seconds.
function recordNotes() {
  window.notes = [];
  const start = OscillatorNode.prototype.start;
  OscillatorNode.prototype.start = function (...values) {
    const asked = performance.now();
    const note = { wait: this.context.state === "running" ? 0 : null, delay: values[0] - this.context.currentTime };
    this.context.addEventListener("statechange", () => note.wait ??= performance.now() - asked);
    notes.push(note);
    window.audio = this.context;
    start.apply(this, values);
  };
}

// Opens night 1 at its start, whatever line an earlier check left there.
async function openWithSound(isOn) {
  await open("?night=1", ".chart .pen");
  await press("Start over");
  await inPage(isOn => {
    const button = document.querySelector(`[aria-label="Sound"]`);
    if (button.ariaPressed !== `${isOn}`) button.click();
  }, isOn);
  await waitFor(`[aria-label="Sound"][aria-pressed="${isOn}"]`);

  // A new tab, since Chromium lets one that has been touched keep playing sound from page to page.
  await openBlankTab(`(${recordNotes})()`);
  await open("?night=1", `[aria-label="Sound"][aria-pressed="${isOn}"]`);
  await waitFor(".chart .pen");
}

// A browser allows no sound until the first finger lifts.
async function checkFirstTouch() {
  await openWithSound(true);
  await send("Emulation.setTouchEmulationEnabled", { enabled: true });
  await swipe([[0, 0], [22, 55], [45, 110], [68, 165], [100, 220]]);
  await sleep(2000);
  await swipe([[100, 220], [135, 280], [170, 337], [221, 251], [273, 165], [282, 150], [291, 165], [350, 263], [400, 347]]);
  await until(() => notes.some(note => note.wait !== null), "the second drag is silent");
  assert.deepEqual(await inPage(() => notes.filter(note => note.wait !== 0)), [], "notes were late");
}

// Plays night 1 to the balloon with one tug, which calls for every kind of note.
async function climbWithOneTug() {
  await clickPoints([[300, 0], [68, 165], [170, 337], [273, 165], [282, 150], [291, 165], [480, 480]]);
  await waitFor(".ending");
  assert.equal(await inPage(() => document.querySelectorAll(".tug").length), 1);
}

async function checkMute() {
  for (const isOn of [false, true]) {
    await openWithSound(isOn);
    await climbWithOneTug();
    await sleep(500);
    assert.equal(await inPage(() => notes.length > 0), isOn, `the wrong notes, with sound ${isOn ? "on" : "off"}`);
  }

  await press("Sound");
  await press("Start over");
  await inPage(() => notes.length = 0);
  await climbWithOneTug();
  assert.deepEqual(await inPage(() => notes), [], "notes were played after the sound was turned off");
}

// Only a fanfare's notes are set ahead of time.
async function checkFanfare() {
  await openWithSound(true);
  await open("?roof=5__&locks=440x470", ".chart .pen");
  for (const [across, up, shown] of [
    [480, 480, `.climber.west[transform="translate(0.0,-600.0)"]`],
    [440, 470, ".lever.open"],
    [480, 480, ".ending"],
  ]) {
    await clickPoints([[across, up]]);
    await waitFor(shown);
    await sleep(500);
    const fanfare = await inPage(() => notes.filter(note => note.delay > 0));
    assert.equal(fanfare.length > 0, shown === ".ending", `the fanfare is wrong by ${shown}`);
  }
}

// This comes back by the list, since after a reload the browser would hold back any note by itself.
async function checkSilentReturn() {
  await openWithSound(true);
  await clickPoints([[300, 0], [68, 165]]);
  await until(() => notes.length > 0 && audio.state === "running", "the climb is silent");
  for (const night of [2, 1]) {
    await inPage(() => notes.length = 0);
    await press("Nights");
    await waitFor(".tile");
    await click(`.tile[href="?night=${night}"]`);
    await until(it => document.querySelector("h2").textContent.startsWith(it), "the night never opened", `Night ${night} `);
    await sleep(500);
  }

  await waitFor(".tug");
  assert.deepEqual(await inPage(() => notes), [], "notes were played as a line was put back");
  await clickPoints([[170, 337]]);
  await until(() => notes.length > 0, "a line that was put back stays silent");

  // The pen is on Pip's peak, so this pull tugs without taking him to another rung.
  await waitForPip(170);
  await sleep(500);
  await inPage(() => notes.length = 0);
  await clickPoints([[170, 0]]);
  await until(() => notes.length === 3, "a new tug has no twang");
}

// A phone can also stop the sound later on, as it does for a call, and refuse to start it again.
async function checkInterruption() {
  await openWithSound(true);
  await climbWithOneTug();
  await until(() => notes.length > 0 && audio.state === "running", "the climb is silent");
  await sleep(1000);
  await inPage(async () => {
    await audio.suspend();
    const call = new Promise(resolve => window.hangUp = resolve);
    audio.resume = () => call.then(() => AudioContext.prototype.resume.call(audio));
    notes.length = 0;
  });
  await press("Start over");
  await climbWithOneTug();
  await sleep(1000);
  await inPage(() => (hangUp(), audio.resume()));
  await sleep(500);
  assert.deepEqual(await inPage(() => notes), [], "notes from during a call were played after it");
  await press("Start over");
  await climbWithOneTug();
  await until(() => notes.length > 0, "the sound never came back");
}

await inChromium(async () => {
  await checkMute();
  await checkFanfare();
  await checkSilentReturn();
  await checkInterruption();
  await checkFirstTouch();
});
