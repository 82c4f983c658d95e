// Finds what something looks like, by comparing screenshots from before and after it's changed.
import { inPage, send } from "./driver.mjs";

export const hide = element => element.style.visibility = "hidden";

// Calls `change` with each match of the selector, and looks within the element named by `frame`.
// Returns that element's box, and the middle of each pixel whose red, green or blue changed by at
// least `least`, all in the window's pixels.
export async function changedPixels(frame, selector, change, least) {
  const box = await inPage(it => {
    const { x, y, width, height } = document.querySelector(it).getBoundingClientRect();
    return { x: Math.round(x), y: Math.round(y), width: Math.round(width), height: Math.round(height) };
  }, frame);
  const screenshot = async () => (await send("Page.captureScreenshot", { clip: { ...box, scale: 1 } })).data;
  const before = await screenshot();
  await inPage(`it => document.querySelectorAll(it).forEach(${change})`, selector);
  const pixels = await inPage(compare, [before, await screenshot()], least);
  return { box, pixels: pixels.map(([x, y]) => ({ x: box.x + x + 0.5, y: box.y + y + 0.5 })) };
}

// This runs in the page, which can read a PNG.
async function compare(screenshots, least) {
  const [first, second] = await Promise.all(screenshots.map(async base64 => {
    const png = Uint8Array.from(atob(base64), letter => letter.charCodeAt(0));
    const picture = await createImageBitmap(new Blob([png]));
    const canvas = new OffscreenCanvas(picture.width, picture.height).getContext("2d");
    canvas.drawImage(picture, 0, 0);
    return canvas.getImageData(0, 0, picture.width, picture.height);
  }));

  const changed = [];
  for (let i = 0; i < first.width * first.height; i++) {
    const isChanged = [0, 1, 2].some(part => Math.abs(first.data[4 * i + part] - second.data[4 * i + part]) >= least);
    if (isChanged) changed.push([i % first.width, Math.floor(i / first.width)]);
  }

  return changed;
}
