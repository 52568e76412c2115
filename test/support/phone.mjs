// Opens the built site on an emulated phone, in Chromium, and works it with fingers.
import { spawn } from "node:child_process";
import { once } from "node:events";
import { existsSync, mkdtempSync, readFileSync, rmSync } from "node:fs";
import { createServer } from "node:http";
import { tmpdir } from "node:os";
import { extname, join } from "node:path";
import { setTimeout as sleep } from "node:timers/promises";

const types = {
  ".html": "text/html",
  ".css": "text/css",
  ".js": "text/javascript",
  ".svg": "image/svg+xml",
  ".wasm": "application/wasm",
};

function serve(site) {
  return createServer((request, response) => {
    const path = new URL(request.url, "http://site").pathname;
    const file = join(site, path === "/" ? "index.html" : path);
    if (!existsSync(file)) return response.writeHead(404).end();
    response.writeHead(200, { "content-type": types[extname(file)] ?? "text/plain" });
    response.end(readFileSync(file));
  }).listen(0, "127.0.0.1");
}

// Returns a function that calls one of the DevTools protocol's methods.
function connect(chromium) {
  const calls = [];
  let unread = "";
  chromium.stdio[4].setEncoding("utf8").on("data", text => {
    const messages = (unread + text).split("\0");
    unread = messages.pop();
    for (const { id, result, error } of messages.map(message => JSON.parse(message))) {
      if (error) calls[id].reject(new Error(error.message));
      else calls[id]?.resolve(result);
    }
  });

  return (method, params, sessionId) => new Promise((resolve, reject) => {
    const id = calls.push({ resolve, reject }) - 1;
    chromium.stdio[3].write(JSON.stringify({ id, method, params, sessionId }) + "\0");
  });
}

class Phone {
  constructor(callBrowser, address) {
    this.callBrowser = callBrowser;
    this.address = address;
  }

  call(method, params) {
    return this.callBrowser(method, params, this.sessionId);
  }

  // Each page gets a tab of its own, since Chromium's fingers may not reach a tab's second page.
  async open(width, height) {
    if (this.tab) await this.callBrowser("Target.closeTarget", this.tab);
    this.tab = await this.callBrowser("Target.createTarget", { url: "about:blank" });
    this.sessionId = (await this.callBrowser("Target.attachToTarget", { ...this.tab, flatten: true })).sessionId;
    await this.call("Emulation.setDeviceMetricsOverride", { width, height, deviceScaleFactor: 1, mobile: true });
    await this.call("Emulation.setTouchEmulationEnabled", { enabled: true, maxTouchPoints: 5 });
    await this.call("Page.navigate", { url: this.address });
    await this.waitFor("#scene");
  }

  async evaluate(expression) {
    const reply = await this.call("Runtime.evaluate", { expression, returnByValue: true, awaitPromise: true });
    if (reply.exceptionDetails) throw new Error(reply.result.description);
    return reply.result.value;
  }

  async frames(count) {
    for (let i = 0; i < count; i++) await this.evaluate("new Promise(requestAnimationFrame)");
  }

  async waitFor(selector) {
    while (!(await this.evaluate(`document.querySelector("${selector}") !== null`))) await sleep(50);
    await this.frames(3);
  }

  // Clicks a button by its name, even if the zoom has put it off the screen.
  async click(name) {
    await this.evaluate(`[...document.querySelectorAll("button")]
      .find(button => (button.ariaLabel ?? button.textContent) === "${name}").click()`);
    await this.frames(3);
  }

  // The part of the page that's on the screen. Chromium works the scale out to only 7 digits.
  view() {
    return this.evaluate(`({
      scale: Number(visualViewport.scale.toFixed(5)),
      left: visualViewport.pageLeft,
      top: visualViewport.pageTop,
    })`);
  }

  // Each finger is [x, y] in pixels of the screen, though Chromium wants those of the zoomed page.
  async touch(type, fingers) {
    const { scale } = await this.view();
    const touchPoints = fingers.map(([x, y], id) => ({ x: x / scale, y: y / scale, id }));
    await this.call("Input.dispatchTouchEvent", { type, touchPoints });
    await this.frames(2);
  }

  // Puts fingers down where `placesAt(0)` says, slides them to `placesAt(1)`, and lifts them.
  async gesture(placesAt) {
    await this.touch("touchStart", placesAt(0));
    for (let step = 1; step <= 8; step++) await this.touch("touchMove", placesAt(step / 8));
    await this.touch("touchEnd", []);
  }

  // Moves two fingers on either side of a point, from one distance apart to another.
  pinch([x, y], from, to) {
    return this.gesture(share => [-1, 1].map(side => [x + side * (from + (to - from) * share) / 2, y]));
  }
}

export async function withPhone(steps) {
  const server = serve(process.env.SITE);
  await once(server, "listening");
  const profile = mkdtempSync(join(tmpdir(), "phone-"));
  const chromium = spawn(
    process.env.CHROME_PATH ?? process.env.CHROME ?? "chromium",
    ["--headless", "--no-sandbox", "--remote-debugging-pipe", `--user-data-dir=${profile}`],
    { stdio: ["ignore", "ignore", "ignore", "pipe", "pipe"], timeout: 300_000 },
  );

  const ended = once(chromium, "exit");
  const phone = new Phone(connect(chromium), `http://127.0.0.1:${server.address().port}/`);
  try {
    await Promise.race([steps(phone), ended.then(() => Promise.reject(new Error("Chromium stopped")))]);
  } finally {
    chromium.kill();
    server.close();
    await ended;
    rmSync(profile, { recursive: true, force: true, maxRetries: 10 });
  }
}
