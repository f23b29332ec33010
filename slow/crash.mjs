// Checks what BrowserRecovery in saving.stet relies on: that Stet answers no request for a file
// until it has put back what a crash took. Run it from the project's top, by `node slow/crash.mjs`.
import assert from "node:assert/strict";
import { setTimeout as sleep } from "node:timers/promises";
import { startChromium } from "./chromium.mjs";

function countLettersSaved() {
  const key = Object.keys(localStorage).find((key) => key.endsWith("mailbox"));
  return key ? JSON.parse(localStorage[key]).letters.length : 0;
}

// Chromium writes less and less often to the disk, so by now it's well behind.
const first = await startChromium();
await first.visit("/");
await sleep(12_000);
await first.run(() => document.querySelector("[aria-label=Post]").click());
while ((await first.run(countLettersSaved)) < 8) await sleep(100);
await sleep(3_000);
await first.kill();

const second = await startChromium();
await second.visit("/elsewhere");
assert.ok((await second.run(countLettersSaved)) < 8, "the crash took nothing, so try again");

// The page is asked to save at every moment of its opening.
const source = `
  const leaving = setInterval(() => dispatchEvent(new Event("visibilitychange")));
  setTimeout(() => clearInterval(leaving), 5000);
`;
await second.toTab("Page.addScriptToEvaluateOnNewDocument", { source });
await second.visit("/");
await sleep(12_000);
assert.equal(await second.run(countLettersSaved), 8);
console.log("passed");
process.exit();
