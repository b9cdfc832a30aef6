#!/usr/bin/env node
// Every word of the notice of a failed save has a contrast of at least 4.5 to 1, wherever it shows.
import assert from "node:assert/strict";
import { setTimeout as sleep } from "node:timers/promises";
import { withChromium } from "./chromium.mjs";

const words = "Your changes couldn't be saved on this device.";

function fillStorage() {
  for (let size = 1 << 22, i = 0; size >= 1; ) {
    try {
      localStorage.setItem(i++, "x".repeat(size));
    } catch {
      size >>= 1;
    }
  }
}

// Paints the backgrounds behind some words, from the page inward, and then the words' own color. The
// picture behind them all could be anything, so this gives the worse of black and white there.
function contrastOf(text) {
  const element = [...document.querySelectorAll("body *")].findLast((it) => it.innerText === text);
  const layers = [];
  for (let it = element; it !== document.body; it = it.parentElement) layers.unshift(getComputedStyle(it));
  const pen = new OffscreenCanvas(1, 1).getContext("2d");
  const paint = (color) => {
    pen.fillStyle = color;
    pen.fillRect(0, 0, 1, 1);
    const [r, g, b] = [...pen.getImageData(0, 0, 1, 1).data].map((byte) => byte / 255)
      .map((part) => (part <= 0.04045 ? part / 12.92 : ((part + 0.055) / 1.055) ** 2.4));
    return 0.2126 * r + 0.7152 * g + 0.0722 * b + 0.05;
  };
  return Math.min(...["black", "white"].map((picture) => {
    pen.globalAlpha = 1;
    const behind = [picture, ...layers.map((style) => style.backgroundColor)].map(paint).at(-1);
    pen.globalAlpha = layers.reduce((opacity, style) => opacity * style.opacity, 1);
    const ink = paint(layers.at(-1).color);
    return Math.max(ink / behind, behind / ink);
  }));
}

await withChromium(async (openTab) => {
  for (const scheme of ["light", "dark"]) {
    for (const route of [[], ["Start the shift"], ["Start the shift", "Pause"], ["Start the shift", "Whistle"]]) {
      const tab = await openTab();
      await tab.send("Emulation.setEmulatedMedia", { features: [{ name: "prefers-color-scheme", value: scheme }] });
      await tab.visit("/");
      await tab.run(fillStorage);
      for (const button of route) await tab.click(button);
      await tab.press("KeyM", "m");
      await tab.shows(words);
      for (const mouse of ["away", "on Dismiss"]) {
        if (mouse !== "away") await tab.point("Dismiss");
        await sleep(400); // Colors fade in.
        for (const text of [words, "Dismiss"]) {
          const contrast = await tab.run(contrastOf, text);
          assert(contrast >= 4.5, `"${text}" has ${contrast.toFixed(2)} to 1: ${scheme}, after [${route}], mouse ${mouse}`);
        }
      }
      await tab.close();
    }
  }
});
