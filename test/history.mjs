#!/usr/bin/env node
// Goes back through the browser's history in ways that a page test can't.
import { inChromium, inPage, open, send, until, waitFor } from "./support/driver.mjs";
import { clickPoints, press, waitForPen } from "./support/player.mjs";

// A long press on Back can go straight from one draft to another, with no screen between them.
async function checkJumpBetweenDrafts() {
  await open("?build=5_20x30_&light=moon", ".editor");
  await press("Climb it");
  await waitFor(".heading a");
  await press("rebuild it");
  await waitFor(".editor");
  await press("Add a bump for Bruno");
  await waitFor(".handle.east");
  await inPage(() => {
    const first = navigation.entries().find(entry => entry.url.includes("?build=5_20x30_&"));
    history.go(first.index - navigation.currentEntry.index);
  });
  await waitFor(`.ridge[points="-500.0,0.0 -300.0,-300.0 0.0,-600.0 500.0,0.0"]`);
}

// Back can bring a whole page out of the browser's cache, just as it was left.
async function checkCachedPage() {
  await open("?night=13", ".chart .pen");
  await clickPoints([[100, 100]]);
  await inPage(() => window.isCached = true);
  await open("?night=13&again", ".chart .pen");
  await until(() => !window.isCached && !!document.querySelector(".pen"), "the second page never opened");
  await waitForPen([100, 100]);
  await clickPoints([[200, 200]]);
  await waitForPen([200, 200]);
  const { entries, currentIndex } = await send("Page.getNavigationHistory");
  await send("Page.navigateToHistoryEntry", { entryId: entries[currentIndex - 1].id });
  await until(() => window.isCached, "the first page didn't come from the cache");
  await waitForPen([200, 200]);
  await until(
    () => [...document.querySelectorAll("button:disabled")].some(it => it.textContent === "Undo"),
    "Undo is still enabled",
  );
}

await inChromium(async () => {
  await checkJumpBetweenDrafts();
  await checkCachedPage();
});
