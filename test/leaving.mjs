#!/usr/bin/env node
// A shift that the player comes back to is as it was left, and waits. This is a script because a
// page test's Back and Forward always load the page afresh.
import assert from "node:assert/strict";
import { setTimeout as sleep } from "node:timers/promises";
import { withChromium } from "./chromium.mjs";

const waiting = "The clock waits until you move.";
const keys = [["ArrowRight"], ["Space", " "]];

// Keeps the shift as it was on leaving. The plan's picture has the coats on every panel, and her place.
function watchTheShift() {
  window.readShift = () => ({
    seconds: document.querySelector(".clock dd").innerText.split(":").reduce((sum, part) => sum * 60 + +part, 0),
    underfoot: document.querySelector(".underfoot dd").innerText,
    toGo: document.querySelector(".to-go dd").innerText,
    plan: document.querySelector(".plan canvas").toDataURL(),
  });
  for (const event of ["blur", "visibilitychange", "pagehide"]) {
    addEventListener(event, () => (window.leftShift ??= readShift()));
  }
}

async function go(tab, steps) {
  const { currentIndex, entries } = await tab.send("Page.getNavigationHistory");
  await tab.send("Page.navigateToHistoryEntry", { entryId: entries[currentIndex + steps].id });
}

// Each way of leaving goes away and comes back.
const ways = {
  async "Back and Forward"(tab) {
    await go(tab, -1);
    await tab.shows("Elsewhere");
    await go(tab, 1);
  },
  async "another address, and Back"(tab) {
    await tab.visit("/elsewhere");
    await go(tab, -1);
  },
  async "another tab"(tab, openTab) {
    const other = await openTab();
    await tab.until(() => document.hidden);
    await other.close();
    await tab.send("Page.bringToFront");
  },
  async "a minimized window"(tab) {
    const { windowId } = await tab.send("Browser.getWindowForTarget");
    await tab.send("Browser.setWindowBounds", { windowId, bounds: { windowState: "minimized" } });
    await tab.until(() => document.hidden);
    await tab.send("Browser.setWindowBounds", { windowId, bounds: { windowState: "normal" } });
  },
};

// Each of these sets her going. The page never hears a key or button that's held come up.
const holds = {
  async keys(tab) {
    for (const key of keys) await tab.key("keyDown", ...key);
  },
  "the mouse": (tab) => tab.point("Scuff", "mousePressed"),
  nothing: (tab) => tab.press("ArrowRight"),
};

await withChromium(async (openTab) => {
  for (const [way, leave] of Object.entries(ways)) {
    for (const [held, hold] of Object.entries(holds)) {
      console.log(`Leaving by ${way}, holding ${held}`);
      const tab = await openTab();
      await tab.visit("/elsewhere");
      await tab.visit("/");
      await tab.click("Start the shift");
      await tab.run(watchTheShift);
      await hold(tab);
      await tab.until(() => readShift().seconds < 60);

      await leave(tab, openTab);
      await tab.until(() => window.leftShift && !document.hidden);
      await sleep(way === "Back and Forward" && held === "keys" ? 5000 : 500);
      assert.equal(await tab.run(() => document.querySelector(".tip").innerText), waiting);
      assert.equal(await tab.run(() => document.querySelectorAll(".pad[aria-pressed=true]").length), 0);
      assert.deepEqual(await tab.run(() => readShift()), await tab.run(() => leftShift));

      // The clock starts again as she skates on, and Space gives no more coats.
      if (held === "keys") {
        await tab.key("keyDown", "ArrowRight");
        await tab.until(() => readShift().seconds <= leftShift.seconds - 3);
        assert(await tab.run(() => readShift().underfoot === "Dull" && readShift().toGo === leftShift.toGo));
      }
      await tab.close();
    }
  }
});
