#!/usr/bin/env node
// Plays in a browser that refuses the page its storage or the clipboard, as a page test's never does.
import { inChromium, open, openBlankTab, until, waitFor } from "./support/driver.mjs";
import { clickPoints, press } from "./support/player.mjs";

// A browser that blocks a site's data throws as soon as its storage is named.
async function checkWithoutStorage() {
  await openBlankTab(`Object.defineProperty(window, "localStorage", { get() { throw new DOMException("", "SecurityError") } })`);
  await open("?night=13", ".chart .pen");
  await clickPoints([[291, 291], [174, 406], [291, 291], [480, 480]]);
  await waitFor(`.ending [aria-label="3 of 3 stars"]`);
}

async function checkWithoutClipboard() {
  await openBlankTab(`navigator.clipboard.writeText = () => Promise.reject(new DOMException("", "NotAllowedError"))`);
  await open("?roof=5__", ".chart .pen");
  await press("Copy its link");
  const notice = "This browser wouldn’t copy it. Use the address bar instead.";
  await until(it => document.body.innerText.includes(it), "nothing said that the link wasn't copied", notice);
}

await inChromium(async () => {
  await checkWithoutStorage();
  await checkWithoutClipboard();
});
