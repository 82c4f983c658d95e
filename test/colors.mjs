#!/usr/bin/env node
// Reads the built site's pixels with forced colors, which a page test can't turn on.
import assert from "node:assert/strict";
import { inChromium, open, send, waitFor } from "./support/driver.mjs";
import { changedPixels, hide } from "./support/pixels.mjs";
import { clickPoints, press, waitForPip } from "./support/player.mjs";

function setColors(forced, scheme) {
  const features = [{ name: "forced-colors", value: forced }, { name: "prefers-color-scheme", value: scheme }];
  return send("Emulation.setEmulatedMedia", { features });
}

// The pixels that plainly change when `change` is called with each match of the selector: how many
// there are, and their middle, as a share of the width of the element named by `frame`.
async function changeIn(frame, selector, change) {
  const { box, pixels } = await changedPixels(frame, selector, change, 61);
  const middle = pixels.reduce((sum, pixel) => sum + pixel.x, 0) / pixels.length;
  return { count: pixels.length, middle: (middle - box.x) / box.width };
}

async function openAfresh(query, points) {
  await open(query, ".chart .pen");
  await press("Start over");
  await clickPoints(points);
}

async function checkForcedColors(scheme) {
  await setColors("active", scheme);
  await openAfresh("?night=9", [[100, 60]]);
  await waitForPip(100);
  const slack = await changeIn(".tube", ".bubble", hide);
  assert(slack.count > 100 && slack.middle > 0.5, `the bubble isn't right of the middle, in ${scheme}`);
  await openAfresh("?night=9", [[100, 60], [200, 60]]);
  await waitFor(".taut");
  const taut = await changeIn(".tube", ".bubble", hide);
  assert(taut.count > 100 && taut.middle < 0.1, `a taut rope's bubble isn't at the left end, in ${scheme}`);
  await openAfresh("?night=13", [[200, 0]]);
  await waitFor(".spent");
  const spent = await changeIn(".crosses", ".spent", element => element.classList.remove("spent"));
  assert(spent.count > 20 && spent.middle < 0.5, `the first cross looks like the others, in ${scheme}`);
}

// In any colors, taking away something that a player goes by, or its state, changes the picture.
async function checkAllShows(forced, scheme) {
  await setColors(forced, scheme);
  await openAfresh("?night=13", [[100, 100], [300, 100]]);
  await waitFor(".taut");
  await press("Ask the owl");
  await waitFor(".hint");
  const plain = element => element.classList.remove("taut", "spent");
  const unseen = [];
  for (const [frame, selector, change] of [
    [".tube", ".taut", plain], [".tube", ".bubble", hide], [".crosses", ".spent", plain],
    [".crosses", ".crosses span", hide], [".padlocks", ".padlocks span", hide],
    ...[".pen", ".tug", ".hint", ".line", ".lock", ".goal", ".safe"].map(it => [".chart", `.chart ${it}`, hide]),
  ]) {
    if ((await changeIn(frame, selector, change)).count <= 20) unseen.push(selector);
  }

  assert.deepEqual(unseen, [], `${unseen.join(", ")} can't be seen, with forced colors ${forced}, in ${scheme}`);
}

await inChromium(async () => {
  await checkAllShows("none", "light");
  for (const scheme of ["light", "dark"]) {
    await checkAllShows("active", scheme);
    await checkForcedColors(scheme);
  }
});
