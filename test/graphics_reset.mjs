#!/usr/bin/env node
// That the pictures come back by themselves after the browser has reset its graphics.
import assert from "node:assert/strict";
import { withChromium } from "./lib/chromium.mjs";

// Only a canvas that a GPU draws can be lost, so Chromium is given one in software.
const flags = ["--enable-gpu", "--use-angle=swiftshader", "--enable-unsafe-swiftshader", "--ignore-gpu-blocklist", "--enable-gpu-rasterization"];

// Restarts this Chromium's GPU process, as a driver's reset does, and waits for every canvas.
async function resetGraphics(tab) {
  await tab.run(() => {
    window.unrestored = new Set(document.querySelectorAll("canvas"));
    for (const canvas of unrestored) canvas.addEventListener("contextrestored", () => unrestored.delete(canvas));
  });
  await tab.send("Browser.crashGpuProcess");
  await tab.until(() => unrestored.size === 0);
  await tab.settle();
}

await withChromium(flags, async (openTab) => {
  const tab = await openTab();
  await tab.visit("/");
  await tab.puff(1);
  const [diagram] = await tab.boxes("#diagram");
  const before = await tab.picture(diagram);
  await resetGraphics(tab);
  assert.ok((await tab.picture(diagram)) === before, "the diagram isn't as it was");
});
