// Kills the GPU's process while the album is open. That wipes 2D canvases too, which a page test's
// lose_gpu doesn't. Run it from the project's top, by `node slow/lost_gpu.mjs`.
import assert from "node:assert/strict";
import { setTimeout as sleep } from "node:timers/promises";
import { startChromium } from "./chromium.mjs";

function countStampsDrawn() {
  return [...document.querySelectorAll(".stamps canvas")].filter((canvas) => {
    const pen = new OffscreenCanvas(canvas.width, canvas.height).getContext("2d");
    pen.drawImage(canvas, 0, 0);
    return pen.getImageData(0, 0, canvas.width, canvas.height).data.some((level) => level > 0);
  }).length;
}

const browser = await startChromium();
await browser.visit("/");
await browser.waitFor(() => document.querySelector(".toolbar") !== null);
await browser.run(() => document.querySelector("[aria-label=Album]").click());
await sleep(10_000);
assert.equal(await browser.run(countStampsDrawn), 7);

await browser.send("Browser.crashGpuProcess");
await sleep(20_000);
assert.equal(await browser.run(countStampsDrawn), 7);
console.log("passed");
process.exit();
