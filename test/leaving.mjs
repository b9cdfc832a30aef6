#!/usr/bin/env node
// A shift that the player comes back to is as it was left, and waits. This is a script because a
// page test's Back and Forward always load the page afresh.
import assert from "node:assert/strict";
import { setTimeout as sleep } from "node:timers/promises";
import { withChromium } from "./chromium.mjs";

const waiting = "The clock waits until you move.";
const keys = [["ArrowRight"], ["Space", " "]];

// The plan's picture has the coats on every panel, and her place.
function watchTheShift() {
  window.readShift = () => ({
    seconds: document.querySelector(".clock dd").innerText.split(":").reduce((sum, part) => sum * 60 + +part, 0),
    underfoot: document.querySelector(".underfoot dd").innerText,
    toGo: document.querySelector(".to-go dd").innerText,
    plan: document.querySelector(".plan canvas").toDataURL(),
  });
}

async function go(tab, steps) {
  const { currentIndex, entries } = await tab.send("Page.getNavigationHistory");
  await tab.send("Page.navigateToHistoryEntry", { entryId: entries[currentIndex + steps].id });
}

await withChromium(async (openTab) => {
  for (const holdsKeys of [true, false]) {
    const tab = await openTab();
    await tab.visit("/elsewhere");
    await tab.visit("/");
    await tab.click("Start the shift");
    await tab.run(watchTheShift);
    for (const key of keys) await tab.key("keyDown", ...key);
    await tab.until(() => readShift().seconds < 60);
    if (!holdsKeys) for (const key of keys) await tab.key("keyUp", ...key);

    await tab.run(() => addEventListener("pagehide", () => (window.leftShift = readShift())));
    await go(tab, -1);
    await tab.shows("Elsewhere");
    for (const key of keys) await tab.key("keyUp", ...key);
    await go(tab, 1);
    await tab.shows("Underfoot");
    await sleep(5000);

    assert.equal(await tab.run(() => document.querySelector(".tip").innerText), waiting);
    assert.equal(await tab.run(() => document.querySelectorAll(".pad[aria-pressed=true]").length), 0);
    assert.deepEqual(await tab.run(() => readShift()), await tab.run(() => leftShift));

    // The clock starts again as she skates on, and she gives no panel a coat.
    await tab.key("keyDown", "ArrowRight");
    await tab.until(() => readShift().seconds <= leftShift.seconds - 3);
    assert(await tab.run(() => readShift().underfoot === "Dull" && readShift().toGo === leftShift.toGo));
    await tab.close();
  }
});
