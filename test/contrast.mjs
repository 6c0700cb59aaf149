#!/usr/bin/env node
// That the stars, the diagram and its key can be read in a contrast theme. This goes by what the
// window shows, since a theme changes neither the markup nor a canvas's own pixels.
import assert from "node:assert/strict";
import { withChromium } from "./lib/chromium.mjs";

const themes = {
  usual: {},
  light: { "forced-colors": "active", "prefers-color-scheme": "light" },
  dark: { "forced-colors": "active", "prefers-color-scheme": "dark" },
};

// WCAG's ratio of two colors, from 1 to 21. It asks for 3 between a sign and what's behind it.
function contrast(one, other) {
  const linear = (channel) => (channel <= 10 ? channel / 3294.6 : ((channel / 255 + 0.055) / 1.055) ** 2.4);
  const light = ([red, green, blue]) => 0.2126 * linear(red) + 0.7152 * linear(green) + 0.0722 * linear(blue) + 0.05;
  return Math.max(light(one) / light(other), light(other) / light(one));
}

// Reads a star or a dot by its shape alone, as "solid", "hollow" or "too faint".
async function shapeOf(tab, box) {
  const rows = await tab.pixels(box, 6);
  const isInk = (pixel) => contrast(pixel, rows[0][0]) >= 3;
  const ink = rows.flatMap((row, y) => row.flatMap((pixel, x) => (isInk(pixel) ? [[x, y]] : [])));
  if (ink.length === 0) return "too faint";
  const [x, y] = [0, 1].map((axis) => Math.round(ink.reduce((sum, point) => sum + point[axis], 0) / ink.length));
  return isInk(rows[y][x]) ? "solid" : "hollow";
}

async function shapes(tab, selector) {
  const found = [];
  for (const box of await tab.boxes(selector)) found.push(await shapeOf(tab, box));
  return found;
}

const earned = (count) => [1, 2, 3].map((star) => (star <= count ? "solid" : "hollow"));
const station = (number) => `.line-map button:nth-child(${number})`;

// Every set of stars on the page has to look like what its label says.
async function expectStarsAsLabeled(tab, where, sets) {
  const labels = await tab.run(() => [...document.querySelectorAll(".stars")].map((stars) => stars.ariaLabel));
  assert.equal(labels.length, sets, `${where}: the sets of stars`);
  assert.deepEqual(await shapes(tab, ".stars i"), labels.flatMap((label) => earned(parseInt(label))), `${where}: the stars`);
}

// The diagram, and each entry of its key, has to be the very picture that it is with no theme.
const usualPictures = {};
async function expectBoardAsUsual(tab, theme, game) {
  const pictures = [];
  for (const box of await tab.boxes("#diagram, .key > span")) pictures.push(await tab.picture(box));
  if (theme === "usual") usualPictures[game] = pictures;
  const changed = [...pictures.keys()].filter((index) => pictures[index] !== usualPictures[game][index]);
  assert.deepEqual(changed, [], `${theme}: the pictures of ${game} that aren't as usual`);
}

await withChromium([], async (openTab) => {
  for (const [theme, media] of Object.entries(themes)) {
    const tab = await openTab();
    await tab.visit("/", media);
    for (const space of [1, 20, 21, null, null]) {
      if (space) await tab.puff(space);
      await tab.click(".controls .primary");
    }

    for (const [place, count] of [[".arrival", 2], [station(1), 2], [station(2), 0]]) {
      assert.deepEqual(await shapes(tab, `${place} .stars i`), earned(count), `${theme}: the stars of ${place}`);
    }

    // On course, with the tracks, two rings added and one dispersed.
    for (const key of "bbb") await tab.press(key);
    await tab.click(".key input");
    await expectBoardAsUsual(tab, theme, "Coupling Halt");

    await tab.click(station(5));
    await expectBoardAsUsual(tab, theme, "Muddle Junction");
    await expectStarsAsLabeled(tab, `${theme}, the main line`, 12);
    assert.deepEqual(await shapes(tab, ".key .dot"), ["solid", "hollow"], `${theme}: So far and Forecast`);

    // The list's chosen special is on another color, and so is the one that the keys are on.
    const stars = { "Special No. 1": 1, "Special No. 2": 2, "Special No. 3": 3 };
    await tab.run((stars) => localStorage.setItem("progress", JSON.stringify({ stars })), stars);
    await tab.visit("/", media);
    await tab.click("[role=tab]:nth-of-type(2)");
    for (const option of [2, 1]) {
      await tab.click(".specials-map > button");
      await tab.press("ArrowUp");
      await expectStarsAsLabeled(tab, `${theme}, the specials`, 5);
      await tab.click(`[role=option]:nth-of-type(${option})`);
    }
  }
});
