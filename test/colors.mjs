#!/usr/bin/env node
// Reads the built site's pixels with forced colors, which a page test can't turn on.
import assert from "node:assert/strict";
import { click, clickPoints, inPage, open, openBlankTab, quit, send, waitFor } from "./support/driver.mjs";

function setColors(forced, scheme) {
  const features = [{ name: "forced-colors", value: forced }, { name: "prefers-color-scheme", value: scheme }];
  return send("Emulation.setEmulatedMedia", { features });
}

// The pixels that plainly change when `change` is called with each match of the selector: how many
// there are, and their middle, as a share of the width of the element named by `frame`.
async function changeIn(frame, selector, change) {
  const clip = await inPage(it => {
    const { x, y, width, height } = document.querySelector(it).getBoundingClientRect();
    return { x, y, width, height, scale: 1 };
  }, frame);
  const before = (await send("Page.captureScreenshot", { clip })).data;
  await inPage(`it => document.querySelectorAll(it).forEach(${change})`, selector);
  const after = (await send("Page.captureScreenshot", { clip })).data;
  return inPage(async pictures => {
    const [first, second] = await Promise.all(pictures.map(pixelsOf));
    const columns = [];
    for (let i = 0; i < first.width * first.height; i++) {
      const isChanged = [0, 1, 2].some(part => Math.abs(first.data[4 * i + part] - second.data[4 * i + part]) > 60);
      if (isChanged) columns.push(i % first.width);
    }

    return { count: columns.length, middle: (columns.reduce((a, b) => a + b, 0) / columns.length) / first.width };
  }, [before, after]);
}

const hide = element => element.style.visibility = "hidden";

async function openAfresh(query, points, selector) {
  await open(query, ".chart .pen");
  await click(".tools :nth-child(3)");
  await clickPoints(points);
  await waitFor(selector);
}

async function checkForcedColors(scheme) {
  await setColors("active", scheme);
  await openAfresh("?night=9", [[100, 60]], `.marker.west[transform^="translate(100.0,"]`);
  const slack = await changeIn(".tube", ".bubble", hide);
  assert(slack.count > 100 && slack.middle > 0.5, `the bubble isn't right of the middle, in ${scheme}`);
  await openAfresh("?night=9", [[100, 60], [200, 60]], ".taut");
  const taut = await changeIn(".tube", ".bubble", hide);
  assert(taut.count > 100 && taut.middle < 0.1, `a taut rope's bubble isn't at the left end, in ${scheme}`);
  await openAfresh("?night=13", [[200, 0]], ".spent");
  const spent = await changeIn(".crosses", ".spent", element => element.classList.remove("spent"));
  assert(spent.count > 20 && spent.middle < 0.5, `the first cross looks like the others, in ${scheme}`);
}

// In any colors, taking away something that a player goes by, or its state, changes the picture.
async function checkAllShows(forced, scheme) {
  await setColors(forced, scheme);
  await openAfresh("?night=13", [[100, 100], [300, 100]], ".taut");
  await click(".tools :nth-child(4)");
  await waitFor(".hint");
  const plain = element => element.classList.remove("taut", "spent");
  const unseen = [];
  for (const [frame, selector, change] of [
    [".tube", ".taut", plain], [".tube", ".bubble", hide], [".crosses", ".spent", plain],
    [".crosses", ".crosses span", hide], [".padlocks", ".padlocks span", hide],
    ...[".pen", ".tug", ".hint", ".line", ".lock", ".goal", ".safe"].map(it => [".chart", `.chart ${it}`, hide]),
  ]) {
    if ((await changeIn(frame, selector, change)).count <= 20) unseen.push(selector);
  }

  assert.deepEqual(unseen, [], `${unseen.join(", ")} can't be seen, with forced colors ${forced}, in ${scheme}`);
}

try {
  await openBlankTab();
  await checkAllShows("none", "light");
  for (const scheme of ["light", "dark"]) {
    await checkAllShows("active", scheme);
    await checkForcedColors(scheme);
  }
} finally {
  await quit();
}
