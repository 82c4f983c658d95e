// What a player does, for the scripts in test/. A point of the chart is [Pip's steps, Bruno's steps].
import { setTimeout as sleep } from "node:timers/promises";
import { inPage, mouse, onScreen, send, waitFor } from "./driver.mjs";

export function onChart([across, up]) {
  return [".chart", across, 480 - up];
}

export async function clickPoints(points) {
  for (const point of points) {
    await mouse("mousePressed", "left", 1, onChart(point));
    await mouse("mouseReleased", "left", 0, onChart(point));
  }
}

// Drags a finger through these points.
export async function swipe(points) {
  for (const [i, point] of points.entries()) {
    const touchPoints = [await onScreen(onChart(point))];
    await send("Input.dispatchTouchEvent", { type: i === 0 ? "touchStart" : "touchMove", touchPoints });
    await sleep(100);
  }

  await send("Input.dispatchTouchEvent", { type: "touchEnd", touchPoints: [] });
}

// Presses the button or link that has these words, or this label.
export function press(name) {
  return inPage(name => {
    const controls = [...document.querySelectorAll("button, a")];
    controls.find(control => (control.ariaLabel ?? control.textContent.trim()) === name).click();
  }, name);
}

export function waitForPen([across, up]) {
  return waitFor(`.pen[transform="translate(${across}.0,${480 - up}.0)"]`);
}

// Waits until Pip has acted out the line as far as this step.
export function waitForPip(step) {
  return waitFor(`.marker.west[transform^="translate(${step}.0,"]`);
}
