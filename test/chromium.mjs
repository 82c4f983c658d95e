#!/usr/bin/env node
// Drives the built site in Chromium, for what a page test can't see or do: whether a menu was held
// back, which pixels the lantern lights, a jump over several entries of the history, a page from
// the browser's cache, when notes are played, and a browser that allows no storage.
import assert from "node:assert/strict";
import { setTimeout as sleep } from "node:timers/promises";
import {
  click, clickPoints, inPage, mouse, onScreen, open, openBlankTab, quit, send, until, waitFor,
} from "./support/driver.mjs";

// Drags a finger through these points of the chart, each given as [Pip's steps, Bruno's steps].
async function swipe(points) {
  for (const [i, [across, up]] of points.entries()) {
    const touchPoints = [await onScreen([".chart", across, 480 - up])];
    await send("Input.dispatchTouchEvent", { type: i === 0 ? "touchStart" : "touchMove", touchPoints });
    await sleep(100);
  }

  await send("Input.dispatchTouchEvent", { type: "touchEnd", touchPoints: [] });
}

// Clicks the right button, while the left is down (1) or up (0).
async function isMenuHeldBack(place, left) {
  await inPage(() => {
    window.menu = new Promise(resolve => addEventListener("contextmenu", event => {
      resolve(event.defaultPrevented);
      event.preventDefault();
    }, { once: true }));
  });
  await mouse("mousePressed", "right", left + 2, place);
  await mouse("mouseReleased", "right", left, place);
  return inPage(() => window.menu);
}

async function checkMenu(query, place) {
  await open(query, place[0]);
  await mouse("mousePressed", "left", 1, place);
  assert.equal(await isMenuHeldBack(place, 1), true, `a menu opened during a drag in ${place[0]}`);
  await mouse("mouseReleased", "left", 0, place);
  assert.equal(await isMenuHeldBack(place, 0), false, `no menu opens after a drag in ${place[0]}`);
}

// Draws a line from the start to (100, 100), and returns how many steps from it the safe region can
// be seen. A pixel shows the region if it changes when the region is taken away.
async function reachOf(light) {
  await open(`?roof=9__&light=${light}`, ".chart .pen");
  await mouse("mousePressed", "left", 1, [".chart", 100, 380]);
  await mouse("mouseReleased", "left", 0, [".chart", 100, 380]);
  await waitFor(`.marker.west[transform^="translate(100.0,"]`);
  const before = (await send("Page.captureScreenshot")).data;
  await inPage(() => document.querySelectorAll(".safe").forEach(region => region.remove()));
  const after = (await send("Page.captureScreenshot")).data;
  return inPage(async pictures => {
    const [shown, bare] = await Promise.all(pictures.map(pixelsOf));

    // In red, the paper and the fog are over 200 apart. The frame and the margins are left out.
    const toChart = document.querySelector(".chart").getScreenCTM().inverse();
    let reach = 0;
    for (let i = 0; i < shown.width * shown.height; i++) {
      if (Math.abs(shown.data[4 * i] - bare.data[4 * i]) < 8) continue;
      const pixel = new DOMPoint(i % shown.width + 0.5, Math.floor(i / shown.width) + 0.5);
      const { x, y } = pixel.matrixTransform(toChart);
      if (x < 5 || x > 475 || y < 5 || y > 475) continue;
      const nearest = Math.min((x + 480 - y) / 2, 100);
      reach = Math.max(reach, Math.hypot(x - nearest, 480 - y - nearest));
    }

    return reach;
  }, [before, after]);
}

// A long press on Back can go straight from one draft to another, with no screen between them.
async function checkJumpBetweenDrafts() {
  await open("?build=5_20x30_&light=moon", ".editor");
  await click(".figures .primary");
  await waitFor(".heading a");
  await click(".heading a");
  await waitFor(".editor");
  await click(`[aria-label="Add a bump for Bruno"]`);
  await waitFor(".handle.east");
  await inPage(() => {
    const first = navigation.entries().find(entry => entry.url.includes("?build=5_20x30_&"));
    history.go(first.index - navigation.currentEntry.index);
  });
  await waitFor(`.ridge[points="-500.0,0.0 -300.0,-300.0 0.0,-600.0 500.0,0.0"]`);
}

// Back can bring a whole page out of the browser's cache, just as it was left.
async function checkCachedPage() {
  await open("?night=13", ".chart .pen");
  await clickPoints([[100, 100]]);
  await inPage(() => window.isCached = true);
  await open("?night=13&again", `.pen[transform="translate(100.0,380.0)"]`);
  await until(() => !window.isCached && !!document.querySelector(".pen"), "the second page never opened");
  await clickPoints([[200, 200]]);
  await waitFor(`.pen[transform="translate(200.0,280.0)"]`);
  const { entries, currentIndex } = await send("Page.getNavigationHistory");
  await send("Page.navigateToHistoryEntry", { entryId: entries[currentIndex - 1].id });
  await until(() => window.isCached, "the first page didn't come from the cache");
  await waitFor(`.pen[transform="translate(200.0,280.0)"]`);
  await waitFor(".tools :first-child:disabled");
}

// Runs before the page's own code, and keeps each note that's started. `wait` is how long the note
// was left waiting for the sound to run, in milliseconds, and `delay` is how far ahead it was set, in
// seconds.
function recordNotes() {
  window.notes = [];
  const start = OscillatorNode.prototype.start;
  OscillatorNode.prototype.start = function (...values) {
    const asked = performance.now();
    const note = { wait: this.context.state === "running" ? 0 : null, delay: values[0] - this.context.currentTime };
    this.context.addEventListener("statechange", () => note.wait ??= performance.now() - asked);
    notes.push(note);
    window.audio = this.context;
    start.apply(this, values);
  };
}

// A new tab, since Chromium lets one that has been touched keep playing sound from page to page.
function openTab() {
  return openBlankTab(`(${recordNotes})()`);
}

// Opens night 1 at its start, whatever line an earlier check left there.
async function openWithSound(isOn) {
  await open("?night=1", ".chart .pen");
  await click(".tools :nth-child(3)");
  await inPage(isOn => {
    const button = document.querySelector(`[aria-label="Sound"]`);
    if (button.ariaPressed !== `${isOn}`) button.click();
  }, isOn);
  await waitFor(`[aria-label="Sound"][aria-pressed="${isOn}"]`);
  await openTab();
  await open("?night=1", `[aria-label="Sound"][aria-pressed="${isOn}"]`);
  await waitFor(".chart .pen");
}

// A browser allows no sound until the first finger lifts.
async function checkFirstTouch() {
  await openWithSound(true);
  await send("Emulation.setTouchEmulationEnabled", { enabled: true });
  await swipe([[0, 0], [22, 55], [45, 110], [68, 165], [100, 220]]);
  await sleep(2000);
  await swipe([[100, 220], [135, 280], [170, 337], [221, 251], [273, 165], [282, 150], [291, 165], [350, 263], [400, 347]]);
  await until(() => notes.some(note => note.wait !== null), "the second drag is silent");
  assert.deepEqual(await inPage(() => notes.filter(note => note.wait !== 0)), [], "notes were late");
}

// Plays night 1 to the balloon with one tug, which calls for every kind of note.
async function climbWithOneTug() {
  await clickPoints([[300, 0], [68, 165], [170, 337], [273, 165], [282, 150], [291, 165], [480, 480]]);
  await waitFor(".ending");
  assert.equal(await inPage(() => document.querySelectorAll(".tug").length), 1);
}

async function checkMute() {
  for (const isOn of [false, true]) {
    await openWithSound(isOn);
    await climbWithOneTug();
    await sleep(500);
    assert.equal(await inPage(() => notes.length > 0), isOn, `the wrong notes, with sound ${isOn ? "on" : "off"}`);
  }

  await click(`[aria-label="Sound"]`);
  await click(".tools :nth-child(3)");
  await inPage(() => notes.length = 0);
  await climbWithOneTug();
  assert.deepEqual(await inPage(() => notes), [], "notes were played after the sound was turned off");
}

// Only a fanfare's notes are set ahead of time.
async function checkFanfare() {
  await openWithSound(true);
  await open("?roof=5__&locks=440x470", ".chart .pen");
  for (const [across, up, shown] of [
    [480, 480, `.climber.west[transform="translate(0.0,-600.0)"]`],
    [440, 470, ".lever.open"],
    [480, 480, ".ending"],
  ]) {
    await mouse("mousePressed", "left", 1, [".chart", across, 480 - up]);
    await mouse("mouseReleased", "left", 0, [".chart", across, 480 - up]);
    await waitFor(shown);
    await sleep(500);
    const fanfare = await inPage(() => notes.filter(note => note.delay > 0));
    assert.equal(fanfare.length > 0, shown === ".ending", `the fanfare is wrong by ${shown}`);
  }
}

// This comes back by the list, since after a reload the browser would hold back any note by itself.
async function checkSilentReturn() {
  await openWithSound(true);
  await clickPoints([[300, 0], [68, 165]]);
  await until(() => notes.length > 0 && audio.state === "running", "the climb is silent");
  for (const night of [2, 1]) {
    await inPage(() => notes.length = 0);
    await click(".masthead button");
    await waitFor(".tile");
    await click(`.tile[href="?night=${night}"]`);
    await until(it => document.querySelector("h2").textContent.startsWith(it), "the night never opened", `Night ${night} `);
    await sleep(500);
  }

  await waitFor(".tug");
  assert.deepEqual(await inPage(() => notes), [], "notes were played as a line was put back");
  await clickPoints([[170, 337]]);
  await until(() => notes.length > 0, "a line that was put back stays silent");

  // The pen is on Pip's peak, so this pull tugs without taking him to another rung.
  await waitFor(`.marker.west[transform^="translate(170.0,"]`);
  await sleep(500);
  await inPage(() => notes.length = 0);
  await clickPoints([[170, 0]]);
  await until(() => notes.length === 3, "a new tug has no twang");
}

// A phone can also stop the sound later on, as it does for a call, and refuse to start it again.
async function checkInterruption() {
  await openWithSound(true);
  await climbWithOneTug();
  await until(() => notes.length > 0 && audio.state === "running", "the climb is silent");
  await sleep(1000);
  await inPage(async () => {
    await audio.suspend();
    const call = new Promise(resolve => window.hangUp = resolve);
    audio.resume = () => call.then(() => AudioContext.prototype.resume.call(audio));
    notes.length = 0;
  });
  await click(".tools :nth-child(3)");
  await climbWithOneTug();
  await sleep(1000);
  await inPage(() => (hangUp(), audio.resume()));
  await sleep(500);
  assert.deepEqual(await inPage(() => notes), [], "notes from during a call were played after it");
  await click(".tools :nth-child(3)");
  await climbWithOneTug();
  await until(() => notes.length > 0, "the sound never came back");
}

// A browser that blocks a site's data throws as soon as its storage is named.
async function checkWithoutStorage() {
  await openTab();
  await send("Page.addScriptToEvaluateOnNewDocument", {
    source: `Object.defineProperty(window, "localStorage", { get() { throw new DOMException("", "SecurityError") } })`,
  });
  await open("?night=13", ".chart .pen");
  await clickPoints([[291, 291], [174, 406], [291, 291], [480, 480]]);
  await waitFor(`.ending [aria-label="3 of 3 stars"]`);
}

try {
  await openTab();
  await checkMenu("?night=1", [".chart", 20, 440]);
  await checkMenu("?build=5__20x30", [".editor", 300, -300]);
  await checkMenu("?build=5__&locks=200x200", [".chart", 200, 280]);
  await checkJumpBetweenDrafts();
  await checkCachedPage();
  const [lantern, moon] = [await reachOf("lantern"), await reachOf("moon")];
  assert(Math.abs(lantern - 50) < 1, `the lantern reaches ${lantern} steps`);
  assert(moon > 500, `the moon reaches only ${moon} steps`);
  await checkMute();
  await checkFanfare();
  await checkSilentReturn();
  await checkInterruption();
  await checkFirstTouch();
  await checkWithoutStorage();
} finally {
  await quit();
}
