#!/usr/bin/env node
// Checks which of the built site's pixels the lantern and the moon light.
import assert from "node:assert/strict";
import { inChromium, onScreen, open } from "./support/driver.mjs";
import { changedPixels, hide } from "./support/pixels.mjs";
import { clickPoints, onChart, waitForPip } from "./support/player.mjs";

// Draws a line from the start to (100, 100), and returns how many steps from it the safe region can
// be seen. A pixel shows the region if it changes when the region is taken away.
async function reachOf(light) {
  await open(`?roof=9__&light=${light}`, ".chart .pen");
  await clickPoints([[100, 100]]);
  await waitForPip(100);

  // In red, the paper and the fog are over 200 apart, so even the faintest light counts.
  const { pixels } = await changedPixels(".chart", ".safe", hide, 8);
  const [start, end] = [await onScreen(onChart([0, 0])), await onScreen(onChart([480, 480]))];
  let reach = 0;
  for (const { x, y } of pixels) {
    const [across, up] = [480 * (x - start.x) / (end.x - start.x), 480 * (y - start.y) / (end.y - start.y)];

    // The frame and the margins are left out.
    if (across < 5 || across > 475 || up < 5 || up > 475) continue;
    const nearest = Math.min((across + up) / 2, 100);
    reach = Math.max(reach, Math.hypot(across - nearest, up - nearest));
  }

  return reach;
}

await inChromium(async () => {
  const [lantern, moon] = [await reachOf("lantern"), await reachOf("moon")];
  assert(Math.abs(lantern - 50) < 1, `the lantern reaches ${lantern} steps`);
  assert(moon > 500, `the moon reaches only ${moon} steps`);
});
