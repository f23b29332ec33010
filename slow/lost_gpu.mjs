// Kills the GPU's process while the album is open. That wipes 2D canvases too, which a page test's
// lose_gpu doesn't. Run it from the project's top, by `node slow/lost_gpu.mjs`.
import assert from "node:assert/strict";
import { setTimeout as sleep } from "node:timers/promises";
import { startChromium } from "./chromium.mjs";

function countStampsDrawn() {
  return [...document.querySelectorAll(".stamps canvas")].filter((canvas) => {
    const pen = new OffscreenCanvas(canvas.width, canvas.height).getContext("2d");
    pen.drawImage(canvas, 0, 0);
    return pen.getImageData(0, 0, canvas.width, canvas.height).data.some((level) => level > 0);
  }).length;
}

// Moves the top two letters of the page's own save into its album.
function keepTwoLetters() {
  const key = Object.keys(localStorage).find((key) => key.endsWith("mailbox"));
  const saved = JSON.parse(localStorage[key]);
  saved.album.lace = saved.letters.splice(-2).map(({ id, paper }) => ({ id, paper }));
  localStorage[key] = JSON.stringify(saved);
}

async function expectAlbumComesBack(browser) {
  await browser.visit("/");
  await browser.waitFor(() => document.querySelector(".toolbar") !== null);
  await browser.run(() => document.querySelector("[aria-label=Album]").click());
  await browser.run(() => document.querySelector(".leaves button:last-child")?.click());
  await sleep(10_000);
  const before = await browser.toTab("Page.captureScreenshot");

  await browser.send("Browser.crashGpuProcess");
  await sleep(20_000);
  const after = await browser.toTab("Page.captureScreenshot");
  assert.ok(after.data === before.data, "the album doesn't look as it did");
  assert.equal(await browser.run(countStampsDrawn), 7);
}

const browser = await startChromium();
await expectAlbumComesBack(browser);
await browser.visit("/elsewhere");
await browser.run(keepTwoLetters);
await expectAlbumComesBack(browser);
assert.equal(await browser.run(() => document.querySelector(".leaves span").textContent), "2 of 2");
console.log("passed");
process.exit();
