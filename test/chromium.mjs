// Opens the built site in Chromium, for what Stet's own page tests can't set up.
import { spawn } from "node:child_process";
import { once } from "node:events";
import { mkdtempSync, readFileSync } from "node:fs";
import { rm } from "node:fs/promises";
import { createServer } from "node:http";
import { tmpdir } from "node:os";
import { extname, join } from "node:path";

const types = { ".html": "text/html", ".js": "text/javascript", ".css": "text/css", ".svg": "image/svg+xml" };

function serve(request, response) {
  const path = new URL(request.url, "http://site").pathname.replace(/\/$/, "/index.html");
  try {
    const body = readFileSync(join(process.env.SITE, path));
    response.writeHead(200, { "content-type": types[extname(path)] ?? "text/plain" }).end(body);
  } catch {
    response.writeHead(404).end();
  }
}

// Gives `use` a tab, and then closes the browser.
export async function withTab(use) {
  const server = createServer(serve).listen(0, "127.0.0.1");
  await once(server, "listening");
  const profile = mkdtempSync(join(tmpdir(), "penny-"));
  const flags = ["--headless", "--remote-debugging-pipe", `--user-data-dir=${profile}`];

  // Chromium won't start its sandbox as root.
  if (process.getuid?.() === 0) flags.push("--no-sandbox");
  const program = process.env.CHROME ?? process.env.CHROME_PATH ?? "chromium";
  const browser = spawn(program, flags, { stdio: ["ignore", "ignore", "ignore", "pipe", "pipe"], timeout: 300_000 });
  const exited = once(browser, "exit");

  const waiting = new Map();
  let unread = "", lastId = 0, sessionId;
  browser.stdio[4].setEncoding("utf8").on("data", (text) => {
    const messages = (unread + text).split("\0");
    unread = messages.pop();
    for (const message of messages.map((it) => JSON.parse(it))) waiting.get(message.id ?? message.method)?.(message);
  });

  const next = (idOrEvent) => Promise.race([
    new Promise((resolve) => waiting.set(idOrEvent, resolve)),
    exited.then(() => ({ error: { message: "Chromium has gone" } })),
  ]);

  async function send(method, params = {}) {
    browser.stdio[3].write(JSON.stringify({ id: ++lastId, method, params, sessionId }) + "\0");
    const { result, error } = await next(lastId);
    if (error) throw new Error(`${method}: ${error.message}`);
    return result;
  }

  // Calls a function in the page. Its arguments and its result go by JSON.
  async function run(code, ...values) {
    const expression = `(${code})(...${JSON.stringify(values)})`;
    const { result, exceptionDetails } = await send("Runtime.evaluate", { expression, awaitPromise: true, returnByValue: true });
    if (exceptionDetails) throw new Error(result.description);
    return result.value;
  }

  async function load() {
    await Promise.all([next("Page.loadEventFired"), send("Page.navigate", { url: `http://127.0.0.1:${server.address().port}/` })]);
    await run(async () => { while (!document.querySelector("main")) await new Promise(requestAnimationFrame); });
  }

  async function open(save) {
    await run((text) => localStorage.setItem("penny", text), JSON.stringify(save));
    await load();
  }

  try {
    const { targetId } = await send("Target.createTarget", { url: "about:blank" });
    ({ sessionId } = await send("Target.attachToTarget", { targetId, flatten: true }));
    await send("Page.enable");
    await load();
    await use({ send, run, open });
  } finally {
    sessionId = undefined;
    await send("Browser.close").catch(() => browser.kill());
    await exited;
    server.close();
    await rm(profile, { recursive: true, force: true, maxRetries: 10 });
  }
}
