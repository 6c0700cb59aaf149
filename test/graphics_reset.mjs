#!/usr/bin/env node
// That the pictures come back by themselves after the browser has reset its graphics.
import assert from "node:assert/strict";
import { withChromium } from "./lib/chromium.mjs";

// Only a canvas that a GPU draws can be lost, so Chromium is given one in software.
const flags = ["--enable-gpu", "--use-angle=swiftshader", "--enable-unsafe-swiftshader", "--ignore-gpu-blocklist", "--enable-gpu-rasterization"];

// Restarts this Chromium's GPU process, as a driver's reset does, and waits for every canvas.
async function resetGraphics(tab) {
  await tab.run(() => {
    window.unrestored = new Set(document.querySelectorAll("canvas"));
    for (const canvas of unrestored) canvas.addEventListener("contextrestored", () => unrestored.delete(canvas));
  });
  await tab.send("Browser.crashGpuProcess");
  await tab.until(() => unrestored.size === 0);
  await tab.settle();
}

// Each canvas's pixels, by its id.
function pictures(tab) {
  return tab.run(() => Object.fromEntries([...document.querySelectorAll("canvas")].map((it) => [it.id, it.toDataURL()])));
}

const games = {
  "a game on course": async (tab) => tab.puff(1),
  "a plan and the tracks": async (tab) => {
    await tab.click(".controls .primary");
    await tab.puff(9);
    await tab.press("b");
    await tab.click(".key input");
  },
  "a win": async (tab) => {
    await tab.puff(1);
    for (const key of "hhhhh") await tab.press(key);
  },
  "the open line": async (tab) => tab.click("[role=tab]:nth-of-type(3)"),
};

// Chromium gives up on its GPU after a third reset, so each game has a browser of its own.
for (const [game, play] of Object.entries(games)) {
  await withChromium(flags, async (openTab) => {
    const tab = await openTab();
    await tab.visit("/");
    await play(tab);
    const before = await pictures(tab);
    for (const reset of ["first", "second"]) {
      await resetGraphics(tab);
      const after = await pictures(tab);
      const changed = Object.keys(before).filter((id) => after[id] !== before[id]);
      assert.deepEqual(changed, [], `${game}: the pictures that aren't as they were after the ${reset} reset`);
    }
  });
}
