// Drives the built page in Chromium, for the scripts here, which do what a page test can't.
import { spawn } from "node:child_process";
import { once } from "node:events";
import { mkdtemp, readFile, rm } from "node:fs/promises";
import { createServer } from "node:http";
import { tmpdir } from "node:os";
import { extname, join } from "node:path";
import { setTimeout as sleep } from "node:timers/promises";

const types = { ".html": "text/html", ".js": "text/javascript", ".svg": "image/svg+xml" };

// Serves the built site, and an empty page at any other address.
async function serve() {
  const server = createServer(async (request, response) => {
    const name = request.url === "/" ? "index.html" : request.url;
    const body = await readFile(join(process.env.SITE, name)).catch(() => "<!doctype html>");
    response.writeHead(200, { "content-type": types[extname(name)] ?? "text/html" }).end(body);
  });
  await once(server.listen(0, "127.0.0.1"), "listening");
  return server;
}

// Returns a function that sends a command of the DevTools protocol, and waits for its result.
function connect(browser) {
  const waiting = new Map();
  let lastId = 0, unread = "";
  browser.stdio[4].setEncoding("utf8").on("data", text => {
    const messages = (unread + text).split("\0");
    unread = messages.pop();
    for (const message of messages.map(it => JSON.parse(it))) waiting.get(message.id)?.(message);
  });

  return (method, params = {}, sessionId) => new Promise((resolve, reject) => {
    const timer = setTimeout(() => reject(new Error(`${method} got no answer`)), 60_000);
    waiting.set(++lastId, ({ result, error }) => {
      clearTimeout(timer);
      if (error) reject(new Error(`${method}: ${error.message}`));
      else resolve(result);
    });
    browser.stdio[3].write(JSON.stringify({ id: lastId, method, params, sessionId }) + "\0");
  });
}

class Tab {
  constructor(send, origin) {
    this.send = send;
    this.origin = origin;
  }

  // Calls a function in the page.
  async run(code, ...args) {
    const { result, exceptionDetails } = await this.send("Runtime.evaluate", {
      expression: `(${code})(...${JSON.stringify(args)})`,
      awaitPromise: true,
      returnByValue: true,
    });
    if (exceptionDetails) throw new Error(exceptionDetails.exception.description);
    return result.value;
  }

  async until(condition, ...args) {
    for (let tries = 0; tries < 600; tries++) {
      // A page that's being left can't answer.
      if (await this.run(condition, ...args).catch(() => false)) return;
      await sleep(50);
    }
    throw new Error(`never true: ${condition} of ${args}`);
  }

  settle() {
    return this.run(async () => {
      for (let i = 0; i < 3; i++) await new Promise(requestAnimationFrame);
    });
  }

  async visit(path) {
    await this.run(() => { window.isOld = true; });
    await this.send("Page.navigate", { url: this.origin + path });
    await this.until(() => !window.isOld && document.readyState === "complete");
    if (path === "/") await this.until(() => !!document.querySelector("#model"));
    await this.settle();
  }

  // Opens the first Cub tent, without the animations.
  async openNewGame(media = {}) {
    const features = Object.entries({ "prefers-reduced-motion": "reduce", ...media });
    await this.send("Emulation.setEmulatedMedia", {
      features: features.map(([name, value]) => ({ name, value })),
    });
    await this.visit("/elsewhere");
    await this.run(() => localStorage.clear());
    await this.visit("/");
  }

  text(selector) {
    return this.run(it => document.querySelector(it).textContent, selector);
  }

  // A place in an element, by shares of its width and height.
  place(selector, across = 0.5, down = 0.5) {
    return this.run((selector, across, down) => {
      const box = document.querySelector(selector).getBoundingClientRect();
      return { x: box.x + box.width * across, y: box.y + box.height * down };
    }, selector, across, down);
  }

  async click(selector) {
    await this.run(it => document.querySelector(it).click(), selector);
    await this.settle();
  }
}

export async function withTab(steps) {
  const server = await serve();
  const profile = await mkdtemp(join(tmpdir(), "shadows-"));
  const browser = spawn(
    process.env.CHROME_PATH ?? process.env.CHROME ?? "chromium",
    ["--headless", "--no-sandbox", "--remote-debugging-pipe", `--user-data-dir=${profile}`],
    { stdio: ["ignore", "ignore", "ignore", "pipe", "pipe"] },
  );
  const [send, closed] = [connect(browser), once(browser, "close")];
  try {
    const { targetId } = await send("Target.createTarget", { url: "about:blank" });
    const { sessionId } = await send("Target.attachToTarget", { targetId, flatten: true });
    const tab = new Tab(
      (method, params) => send(method, params, sessionId),
      `http://127.0.0.1:${server.address().port}`,
    );
    await tab.send("Emulation.setDeviceMetricsOverride", {
      width: 1280, height: 800, deviceScaleFactor: 1, mobile: false,
    });
    await steps(tab);
  } finally {
    await send("Browser.close").catch(() => browser.kill());
    await closed;
    server.close();
    await rm(profile, { recursive: true, force: true, maxRetries: 5 });
  }
}
