#!/usr/bin/env node
// Checks that the browser's menu is held back during a drag, which a page test can't see.
import assert from "node:assert/strict";
import { inChromium, inPage, mouse, open } from "./support/driver.mjs";
import { onChart } from "./support/player.mjs";

// Clicks the right button, while the left is down (1) or up (0).
async function isMenuHeldBack(place, left) {
  await inPage(() => {
    window.menu = new Promise(resolve => addEventListener("contextmenu", event => {
      resolve(event.defaultPrevented);
      event.preventDefault();
    }, { once: true }));
  });
  await mouse("mousePressed", "right", left + 2, place);
  await mouse("mouseReleased", "right", left, place);
  return inPage(() => window.menu);
}

async function checkMenu(query, place) {
  await open(query, place[0]);
  await mouse("mousePressed", "left", 1, place);
  assert.equal(await isMenuHeldBack(place, 1), true, `a menu opened during a drag in ${place[0]}`);
  await mouse("mouseReleased", "left", 0, place);
  assert.equal(await isMenuHeldBack(place, 0), false, `no menu opens after a drag in ${place[0]}`);
}

await inChromium(async () => {
  await checkMenu("?night=1", onChart([20, 40]));
  await checkMenu("?build=5__20x30", [".editor", 300, -300]);
  await checkMenu("?build=5__&locks=200x200", onChart([200, 200]));
});
