// Drives the built page in Chromium, for the faults that a page test can't cause.
import { execFileSync, spawn } from "node:child_process";
import { once } from "node:events";
import { mkdtempSync, readFile, rmSync } from "node:fs";
import { createServer } from "node:http";
import { tmpdir } from "node:os";
import { extname, join } from "node:path";
import { setTimeout as sleep } from "node:timers/promises";

const folder = mkdtempSync(join(tmpdir(), "snails-"));
const running = new Set();
process.on("exit", () => {
  for (const group of running) process.kill(-group, "SIGKILL");
  rmSync(folder, { recursive: true, maxRetries: 5 });
});
process.on("SIGINT", () => process.exit(1));
setTimeout(() => { throw new Error("it took over eight minutes"); }, 480_000);

execFileSync("stet", ["build", "-o", join(folder, "site")], { stdio: "inherit" });
const types = { ".html": "text/html", ".js": "text/javascript", ".css": "text/css" };
const server = createServer((request, response) => {
  const { pathname } = new URL(request.url, address);
  const file = join(folder, "site", pathname === "/" ? "index.html" : pathname);
  readFile(file, (error, body) => {
    response.writeHead(error ? 404 : 200, { "content-type": types[extname(file)] ?? "text/plain" });
    response.end(body ?? "There's no such file.");
  });
});
await once(server.listen(0, "127.0.0.1"), "listening");
const address = `http://127.0.0.1:${server.address().port}`;

// Each start has the storage that the last one left.
export async function startChromium() {
  const flags = [
    "--headless", "--remote-debugging-pipe", `--user-data-dir=${join(folder, "profile")}`,
    "--window-size=900,800", "--enable-unsafe-webgpu", "--enable-features=Vulkan",
    "--use-vulkan=swiftshader", "--use-webgpu-adapter=swiftshader", "--use-angle=swiftshader",
    ...(process.getuid() === 0 ? ["--no-sandbox"] : []),
  ];
  const stdio = ["ignore", "ignore", "ignore", "pipe", "pipe"];
  const child = spawn(process.env.CHROME_PATH ?? "chromium", flags, { detached: true, stdio });
  running.add(child.pid);

  const waiting = [];
  let unread = "";
  child.stdio[4].setEncoding("utf8").on("data", (text) => {
    const messages = (unread + text).split("\0");
    unread = messages.pop();
    for (const reply of messages.map((message) => JSON.parse(message))) waiting[reply.id]?.(reply);
  });

  async function send(method, params, sessionId) {
    child.stdio[3].write(JSON.stringify({ id: waiting.length, method, params, sessionId }) + "\0");
    const reply = await new Promise((resolve) => waiting.push(resolve));
    const error = reply.error ?? reply.result.exceptionDetails;
    if (error) throw new Error(`${method}: ${JSON.stringify(error)}`);
    return reply.result;
  }

  const { targetId } = await send("Target.createTarget", { url: "about:blank" });
  const { sessionId } = await send("Target.attachToTarget", { targetId, flatten: true });
  const toTab = (method, params) => send(method, params, sessionId);
  await toTab("Page.enable");

  // Runs a function in the page.
  async function run(code) {
    const expression = `(${code})()`;
    return (await toTab("Runtime.evaluate", { expression, returnByValue: true })).result.value;
  }

  return {
    send,
    toTab,
    run,
    visit: (path) => toTab("Page.navigate", { url: address + path }),
    async waitFor(condition) {
      while (!(await run(condition))) await sleep(100);
    },
    async kill() {
      process.kill(-child.pid, "SIGKILL");
      running.delete(child.pid);
      await once(child, "exit");
    },
  };
}
