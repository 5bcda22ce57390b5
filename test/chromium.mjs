// A real Chromium that can be killed and opened again on the same profile, or have its colors
// forced, which a page test's can't.
import { spawn } from "node:child_process";
import { once } from "node:events";
import { existsSync } from "node:fs";
import { readFile } from "node:fs/promises";
import { createServer } from "node:http";
import { delimiter, extname, join } from "node:path";
import { setTimeout as sleep } from "node:timers/promises";

const onPath = process.env.PATH.split(delimiter).flatMap((folder) =>
  ["chromium", "chromium-browser", "google-chrome"].map((name) => join(folder, name)),
);
export const program = process.env.CHROME || process.env.CHROME_PATH || onPath.find(existsSync);

const types = { ".html": "text/html", ".js": "text/javascript", ".css": "text/css" };

export async function serve(site, port) {
  const server = createServer(async (request, response) => {
    const path = new URL(request.url, "http://127.0.0.1").pathname.replace(/\/$/, "/index.html");
    const body = await readFile(join(site, path)).catch(() => null);
    response.writeHead(body ? 200 : 404, { "content-type": types[extname(path)] ?? "text/plain" });
    response.end(body);
  });
  await once(server.listen(port, "127.0.0.1").unref(), "listening");
  return `http://127.0.0.1:${server.address().port}`;
}

// Asks until the answer is true, and returns false if it isn't within half a minute.
export async function becomesTrue(ask) {
  for (const started = Date.now(); Date.now() - started < 30_000; await sleep(50)) {
    if (await ask()) return true;
  }
  return false;
}

export async function launch(profile) {
  const flags = ["--headless", "--remote-debugging-pipe", "--disable-background-networking"];
  if (process.env.STET_NO_BROWSER_SANDBOX) flags.push("--no-sandbox");

  // It has a process group of its own, so that one signal kills all of it.
  const child = spawn(program, [...flags, `--user-data-dir=${profile}`], {
    detached: true,
    stdio: ["ignore", "ignore", "ignore", "pipe", "pipe"],
  });
  const kill = () => process.kill(-child.pid, "SIGKILL");
  process.on("exit", kill);
  const exited = once(child, "exit").then(() => process.off("exit", kill));

  const [requests, replies] = child.stdio.slice(3);
  const waiting = [];
  let unread = "";
  for (const pipe of [requests, replies]) pipe.on("error", () => {}); // A kill breaks them.
  replies.setEncoding("utf8").on("data", (text) => {
    const messages = (unread + text).split("\0");
    unread = messages.pop();
    for (const reply of messages.map((it) => JSON.parse(it))) waiting[reply.id]?.(reply.result);
  });
  const send = (method, params, sessionId) =>
    new Promise((resolve) => {
      const id = waiting.push(resolve) - 1;
      requests.write(JSON.stringify({ id, method, params, sessionId }) + "\0");
    });

  const { targetId } = await send("Target.createTarget", { url: "about:blank" });
  const { sessionId } = await send("Target.attachToTarget", { targetId, flatten: true });
  return {
    visit: (url) => send("Page.navigate", { url }, sessionId),

    // Sets media features, such as { "forced-colors": "active" }.
    emulate(media) {
      const features = Object.entries(media).map(([name, value]) => ({ name, value }));
      return send("Emulation.setEmulatedMedia", { features }, sessionId);
    },

    resize(width, height) {
      const metrics = { width, height, deviceScaleFactor: 1, mobile: false };
      return send("Emulation.setDeviceMetricsOverride", metrics, sessionId);
    },

    // A PNG of the window, in base64.
    screenshot: async () => (await send("Page.captureScreenshot", {}, sessionId)).data,

    // Calls a function in the page.
    async run(code, ...values) {
      const expression = `(${code})(...${JSON.stringify(values)})`;
      const options = { expression, returnByValue: true, awaitPromise: true };
      return (await send("Runtime.evaluate", options, sessionId))?.result.value;
    },

    async kill() {
      kill();
      await exited;
    },

    async quit() {
      send("Browser.close");
      await exited;
    },
  };
}
