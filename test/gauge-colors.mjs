#!/usr/bin/env node
// The clock turns to the warning color at 0:10, and the tin at 0. This is a script because a page
// test can't read a style.
import assert from "node:assert/strict";
import { withChromium } from "./chromium.mjs";

const [usual, warning] = ["rgb(255, 244, 220)", "rgb(255, 139, 139)"];

// Keeps the color of each reading as it comes up, so that a slow machine misses none.
function watchGauge(name) {
  window.colors = {};
  new MutationObserver(() => {
    const reading = document.querySelector(`.${name} dd`);
    if (reading) colors[reading.innerText] = getComputedStyle(reading).color;
  }).observe(document.body, { subtree: true, childList: true, characterData: true, attributes: true });
}

async function expectColor(tab, reading, color) {
  await tab.until((reading) => reading in colors, reading);
  assert.equal(await tab.run((reading) => colors[reading], reading), color, `the color at ${reading}`);
}

await withChromium(async (openTab) => {
  const tab = await openTab();
  await tab.visit("/");

  // With a star on the Tiddler, the page opens on the Camel.
  await tab.run(() => localStorage.setItem("progress", '{"best":[["tiddler",1]]}'));
  await tab.visit("/elsewhere");
  await tab.visit("/");
  await tab.click("Start the shift");
  await tab.run(watchGauge, "clock");
  await tab.press("ArrowLeft");
  for (const reading of ["0:40", "0:30", "0:20", "0:11"]) await expectColor(tab, reading, usual);
  await expectColor(tab, "0:10", warning);
  await tab.click("Whistle");
  await tab.shows("Touch it up");
  await tab.run(() => (colors = {}));
  await tab.click("Touch it up");
  await expectColor(tab, "0:30", usual);

  await tab.visit("/elsewhere");
  await tab.visit("/");
  await tab.run(() => document.querySelector("[role=tab]").click());
  await tab.shows("Night shift");
  await tab.click("Night shift");
  await tab.run(watchGauge, "tin");
  await tab.key("keyDown", "Space", " ");
  await tab.key("keyDown", "ArrowRight");
  await expectColor(tab, "1", usual);
  await expectColor(tab, "0", warning);
});
