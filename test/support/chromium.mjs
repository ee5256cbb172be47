// Opens the built site in Chromium, for what a page test can't set up: a slow processor,
// high-contrast colors, and a clipboard that refuses.
import { spawn } from "node:child_process";
import { once } from "node:events";
import { mkdtemp, readFile, rm } from "node:fs/promises";
import { createServer } from "node:http";
import { tmpdir } from "node:os";
import { extname, join } from "node:path";
import { setTimeout as sleep } from "node:timers/promises";

const contentTypes = { ".html": "text/html", ".js": "text/javascript", ".css": "text/css" };

async function serve(folder) {
  const server = createServer(async (request, response) => {
    const path = new URL(request.url, "http://site").pathname.replace(/^\/$/, "/index.html");
    const body = await readFile(join(folder, path)).catch(() => null);
    response.writeHead(body ? 200 : 404, { "content-type": contentTypes[extname(path)] ?? "" });
    response.end(body);
  });
  await once(server.listen(0, "127.0.0.1"), "listening");
  return server;
}

// Returns a function that sends a DevTools command down Chromium's pipe, and waits for the reply.
function connect(chromium) {
  const waiting = new Map();
  let lastId = 0, unread = "";
  chromium.stdio[4].setEncoding("utf8").on("data", (text) => {
    const messages = (unread + text).split("\0");
    unread = messages.pop();
    for (const message of messages.map((one) => JSON.parse(one))) waiting.get(message.id)?.(message);
  });

  return async (method, params = {}, sessionId = undefined) => {
    const id = ++lastId;
    chromium.stdio[3].write(`${JSON.stringify({ id, method, params, sessionId })}\0`);
    const reply = await new Promise((resolve) => waiting.set(id, resolve));
    if (reply.error) throw new Error(`${method}: ${reply.error.message}`);
    return reply.result;
  };
}

class Tab {
  constructor(send, origin) {
    this.send = send;
    this.origin = origin;
  }

  // Calls a function in the page.
  async run(work, ...values) {
    const expression = `(${work})(...${JSON.stringify(values)})`;
    const reply = await this.send("Runtime.evaluate", {
      expression, awaitPromise: true, returnByValue: true,
    });
    if (reply.exceptionDetails) throw new Error(reply.exceptionDetails.exception.description);
    return reply.result.value;
  }

  async until(condition, ...values) {
    for (let tries = 0; !(await this.run(condition, ...values)); tries++) {
      if (tries === 600) throw new Error(`gave up waiting for ${condition}`);
      await sleep(100);
    }
  }

  // Loads the page, with this save or with none.
  async visit(address, saved = null) {
    await this.send("Page.navigate", { url: `${this.origin}/licenses.txt` });
    await this.until(() => location.pathname === "/licenses.txt");
    await this.run((text) => text ? localStorage.setItem("game", text) : localStorage.clear(), saved);
    await this.send("Page.navigate", { url: this.origin + address });
    await this.until(() => document.querySelector(".desk h2") !== null);
  }

  resize(width, height) {
    return this.send("Emulation.setDeviceMetricsOverride", {
      width, height, deviceScaleFactor: 1, mobile: false,
    });
  }

  texts(selector) {
    return this.run((all) => [...document.querySelectorAll(all)].map((one) => one.textContent), selector);
  }
}

export async function withTab(work) {
  const server = await serve(process.env.SITE);
  const profile = await mkdtemp(join(tmpdir(), "chromium-"));
  const flags = ["--headless", "--remote-debugging-pipe", "--mute-audio", `--user-data-dir=${profile}`];

  // Root can't have Chromium's sandbox.
  if (process.getuid?.() === 0) flags.push("--no-sandbox");
  const chromium = spawn(process.env.CHROME_PATH ?? "chromium", flags, {
    stdio: ["ignore", "ignore", "ignore", "pipe", "pipe"],
    timeout: 300_000,
  });
  const send = connect(chromium), closed = once(chromium, "close");
  try {
    const { targetId } = await send("Target.createTarget", { url: "about:blank" });
    const { sessionId } = await send("Target.attachToTarget", { targetId, flatten: true });
    const origin = `http://127.0.0.1:${server.address().port}`;
    await work(new Tab((method, params) => send(method, params, sessionId), origin));
  } finally {
    server.close();
    chromium.kill();
    await closed;
    await rm(profile, { recursive: true, force: true, maxRetries: 10 });
  }
}
