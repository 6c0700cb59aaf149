// Drives the built page in Chromium, for what a page test's tab can't imitate.
import { spawn } from "node:child_process";
import { once } from "node:events";
import { mkdtemp, readFile, rm } from "node:fs/promises";
import { createServer } from "node:http";
import { tmpdir } from "node:os";
import { extname, join } from "node:path";
import { setTimeout as sleep } from "node:timers/promises";

const types = { ".html": "text/html", ".js": "text/javascript", ".css": "text/css", ".svg": "image/svg+xml" };

async function serve(request, response) {
  const path = new URL(request.url, "http://site").pathname.replace(/\/$/, "/index.html");
  const body = await readFile(join(process.env.SITE, path)).catch(() => null);
  response.writeHead(body ? 200 : 404, { "content-type": types[extname(path)] ?? "text/plain" }).end(body);
}

// Speaks the DevTools protocol over a pair of pipes, on which each message ends with a zero byte.
function connect(output, input) {
  const waiting = new Map();
  let lastId = 0, unread = "";
  input.setEncoding("utf8").on("data", (text) => {
    const messages = (unread + text).split("\0");
    unread = messages.pop();
    for (const reply of messages.map((message) => JSON.parse(message))) waiting.get(reply.id)?.(reply);
  });
  return async (method, params = {}, sessionId) => {
    const id = ++lastId;
    output.write(JSON.stringify({ id, method, params, sessionId }) + "\0");
    const reply = await new Promise((resolve) => waiting.set(id, resolve));
    if (reply.error) throw new Error(`${method}: ${reply.error.message}`);
    return reply.result;
  };
}

// Runs `check` with a function that opens a tab with empty storage, and then closes the browser.
export async function withChromium(flags, check) {
  const server = createServer(serve).listen(0, "127.0.0.1");
  const profile = await mkdtemp(join(tmpdir(), "steam-rings-"));

  // This is the setting that Stet's own page tests go by.
  const sandbox = process.env.STET_NO_BROWSER_SANDBOX === "1" ? ["--no-sandbox"] : [];
  const chromium = spawn(
    process.env.CHROME ?? process.env.CHROME_PATH ?? "chromium",
    ["--headless", "--remote-debugging-pipe", `--user-data-dir=${profile}`, ...sandbox, ...flags],
    { stdio: ["ignore", "ignore", "ignore", "pipe", "pipe"] },
  );
  const closed = once(chromium, "exit");
  const send = connect(chromium.stdio[3], chromium.stdio[4]);
  try {
    await Promise.race([
      check(async () => {
        const { browserContextId } = await send("Target.createBrowserContext");
        const { targetId } = await send("Target.createTarget", { url: "about:blank", browserContextId });
        const { sessionId } = await send("Target.attachToTarget", { targetId, flatten: true });
        return new Tab((method, params) => send(method, params, sessionId), server.address().port);
      }),
      closed.then(() => { throw new Error("Chromium has quit"); }),
    ]);
  } finally {
    chromium.kill();
    await closed;
    server.close();
    await rm(profile, { recursive: true, force: true, maxRetries: 10 });
  }
}

class Tab {
  constructor(send, port) {
    this.send = send;
    this.port = port;
  }

  // Calls a function in the page.
  async run(code, ...values) {
    const expression = `(${code})(...${JSON.stringify(values)})`;
    const reply = await this.send("Runtime.evaluate", { expression, awaitPromise: true, returnByValue: true });
    if (reply.exceptionDetails) throw new Error(reply.exceptionDetails.exception.description);
    return reply.result.value;
  }

  // Waits for a function in the page to give true, for long enough to suit a busy machine.
  async until(code, ...values) {
    for (let tries = 0; !(await this.run(code, ...values)); tries++) {
      if (tries === 300) throw new Error(`this never came true: ${code}`);
      await sleep(100);
    }
  }

  // Waits until the page has drawn what was just done.
  async settle() {
    await this.run(async () => {
      for (let frame = 0; frame < 3; frame++) await new Promise(requestAnimationFrame);
      await Promise.allSettled(document.getAnimations().map((animation) => animation.finished));
    });
  }

  // The whole page fits the window, and its scenery keeps still, so two pictures can be compared.
  async visit(address, media = {}) {
    const features = Object.entries({ "prefers-reduced-motion": "reduce", ...media });
    await this.send("Emulation.setEmulatedMedia", { features: features.map(([name, value]) => ({ name, value })) });
    await this.send("Emulation.setDeviceMetricsOverride", { width: 1000, height: 1000, deviceScaleFactor: 1, mobile: false });
    await this.send("Page.navigate", { url: `http://127.0.0.1:${this.port}${address}` });
    await this.until(() => document.querySelector("#diagram") !== null);
    await this.settle();
  }

  async boxes(selector) {
    return this.run((selector) => [...document.querySelectorAll(selector)].map((it) => it.getBoundingClientRect().toJSON()), selector);
  }

  // Clicks at a point of the window, and then moves the mouse away.
  async clickAt(x, y) {
    for (const type of ["mousePressed", "mouseReleased"]) {
      await this.send("Input.dispatchMouseEvent", { type, x, y, button: "left", clickCount: 1 });
    }
    await this.send("Input.dispatchMouseEvent", { type: "mouseMoved", x: 0, y: 0 });
    await this.settle();
  }

  async click(selector) {
    const [box] = await this.boxes(selector);
    await this.clickAt(box.x + box.width / 2, box.y + box.height / 2);
  }

  async press(key) {
    for (const type of ["keyDown", "keyUp"]) await this.send("Input.dispatchKeyEvent", { type, key });
    await this.settle();
  }

  // Puffs at Coupling Halt, which shows spaces -2 to 22.
  async puff(space) {
    const [sky] = await this.boxes("#scene");
    await this.clickAt(sky.x + 26 + ((sky.width - 32) * (space + 2.5)) / 25, sky.y + 80);
  }

  // What the window shows in a box, as a PNG in base 64.
  async picture({ x, y, width, height }, scale = 1) {
    const clip = { x, y, width, height, scale };
    return (await this.send("Page.captureScreenshot", { clip })).data;
  }

  // The same, as rows of pixels, each a list of its red, green and blue.
  async pixels(box, scale = 1) {
    const { width, bytes } = await this.run(async (png) => {
      const image = await createImageBitmap(new Blob([Uint8Array.from(atob(png), (it) => it.charCodeAt(0))]));
      const pen = new OffscreenCanvas(image.width, image.height).getContext("2d");
      pen.drawImage(image, 0, 0);
      return { width: image.width, bytes: [...pen.getImageData(0, 0, image.width, image.height).data] };
    }, await this.picture(box, scale));
    const pixel = (x, y) => bytes.slice(4 * (y * width + x), 4 * (y * width + x) + 3);
    return Array.from({ length: bytes.length / 4 / width }, (_, y) => Array.from({ length: width }, (_, x) => pixel(x, y)));
  }
}
