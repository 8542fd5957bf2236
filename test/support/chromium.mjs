// Opens the page in Chromium, for what Stet's page tests can't do: force colors, and read pixels.
import { execFileSync, spawn } from "node:child_process";
import { cpSync, existsSync, mkdtempSync, readFileSync, rmSync, writeFileSync } from "node:fs";
import { createServer } from "node:http";
import { tmpdir } from "node:os";
import { extname, join } from "node:path";

const types = { ".html": "text/html", ".js": "text/javascript", ".svg": "image/svg+xml" };

// The shipped page shuffles at random, so this builds a copy that deals from the given Seed.
function build(folder, seed) {
  for (const path of ["package.stet", "saved", "site"]) {
    cpSync(path, join(folder, path), { recursive: true, filter: (it) => !it.startsWith("site/tmp") });
  }

  const seeds = join(folder, "site/src/seeds.stet");
  writeFileSync(seeds, readFileSync(seeds, "utf8").replace(/Seed \{ number: Random.*? \}/, seed));
  execFileSync("stet", ["build"], { cwd: folder, stdio: "pipe" });
  return join(folder, "site/tmp/site");
}

function serve(site) {
  const server = createServer((request, response) => {
    const file = join(site, request.url === "/" ? "index.html" : request.url);
    if (!existsSync(file)) return response.writeHead(404).end();
    response.writeHead(200, { "content-type": types[extname(file)] }).end(readFileSync(file));
  });
  return new Promise((done) => server.listen(0, "127.0.0.1", () => done(server)));
}

// Returns a function that sends one command of the DevTools protocol, and gives its result.
function connect(browser) {
  const waiting = [];
  let unread = "";
  browser.stdio[4].setEncoding("utf8").on("data", (chunk) => {
    const messages = (unread + chunk).split("\0");
    unread = messages.pop();
    for (const reply of messages.map((it) => JSON.parse(it))) waiting[reply.id]?.(reply);
  });
  return async (method, params = {}, sessionId) => {
    const reply = await new Promise((done) => {
      const id = waiting.push(done) - 1;
      browser.stdio[3].write(JSON.stringify({ id, method, params, sessionId }) + "\0");
    });
    if (reply.error) throw new Error(`${method}: ${reply.error.message}`);
    return reply.result;
  };
}

// This runs in the page. Its timers fire only in `advance`, so a slow machine sees the same things.
function takeOverTheClock() {
  const [timers, realTimeout] = [new Map(), setTimeout];
  let [now, count] = [0, 0];
  performance.now = () => now;
  window.setTimeout = (run, delay = 0) => (timers.set(++count, { run, at: now + delay }), count);
  window.clearTimeout = (id) => timers.delete(id);
  window.advance = async (time) => {
    for (const end = now + time; now < end; ) {
      now += 50;
      for (const [id, timer] of [...timers]) if (timer.at <= now && timers.delete(id)) timer.run();
      await new Promise((done) => realTimeout(done));
    }

    await new Promise(requestAnimationFrame);
  };
}

// This runs in the page too, and gives the luminance of each of a picture's pixels, row by row.
async function luminances(png) {
  const bitmap = await createImageBitmap(new Blob([Uint8Array.from(atob(png), (it) => it.charCodeAt())]));
  const canvas = new OffscreenCanvas(bitmap.width, bitmap.height).getContext("2d");
  canvas.drawImage(bitmap, 0, 0);
  const { data } = canvas.getImageData(0, 0, bitmap.width, bitmap.height);
  const light = (at) => (data[at] / 255) ** 2.2;
  return Array.from({ length: data.length / 4 }, (_, at) =>
    Math.round(2126 * light(4 * at) + 7152 * light(4 * at + 1) + 722 * light(4 * at + 2)) / 10000);
}

function controls(send) {
  const run = async (code, ...values) => {
    const expression = `(${code})(...${JSON.stringify(values)})`;
    const reply = await send("Runtime.evaluate", { expression, awaitPromise: true, returnByValue: true });
    if (reply.exceptionDetails) throw new Error(reply.exceptionDetails.exception.description);
    return reply.result.value;
  };
  const wait = (time) => run((time) => advance(time), time);
  const settle = () =>
    run(async () => {
      await new Promise(requestAnimationFrame);
      for (const animation of document.getAnimations()) animation.finish();
    });
  return {
    send,
    run,
    wait,
    async click(label) {
      await run((label) => {
        [...document.querySelectorAll("button")].find((it) => it.textContent.trim() === label).click();
      }, label);
      await wait(600);
    },
    async press(keys) {
      for (const key of keys.split(" ")) {
        for (const type of ["keyDown", "keyUp"]) await send("Input.dispatchKeyEvent", { type, key });
        await wait(50);
      }
    },
    // The theme is "light" or "dark" for forced colors, and "ordinary" for the page's own.
    setTheme: (theme) =>
      send("Emulation.setEmulatedMedia", {
        features: [
          { name: "forced-colors", value: theme === "ordinary" ? "none" : "active" },
          { name: "prefers-color-scheme", value: theme === "light" ? "light" : "dark" },
        ],
      }),
    async boxes(selector) {
      await settle();
      return run((selector) => [...document.querySelectorAll(selector)].map((it) => it.getBoundingClientRect().toJSON()), selector);
    },
    async pixels(box) {
      await settle();
      const [x, y, width, height] = [box.x, box.y, box.width, box.height].map(Math.round);
      const { data } = await send("Page.captureScreenshot", { clip: { x, y, width, height, scale: 1 } });
      return run(luminances, data);
    },
  };
}

// `seed` is Stet source, such as "Seed { number: 7 }".
export async function withPage(seed, steps) {
  const folder = mkdtempSync(join(tmpdir(), "buzz-"));
  const server = await serve(build(folder, seed));
  const flags = ["--headless", "--mute-audio", "--remote-debugging-pipe", `--user-data-dir=${folder}/profile`];

  // Chromium's own sandbox can't run as root.
  if (process.getuid() === 0) flags.push("--no-sandbox");
  const browser = spawn(process.env.CHROME_PATH ?? process.env.CHROME ?? "chromium", flags, {
    stdio: ["ignore", "ignore", "ignore", "pipe", "pipe"],
    timeout: 600_000,
  });
  const closed = new Promise((done) => browser.on("close", done));
  const command = connect(browser);
  try {
    const { targetId } = await command("Target.createTarget", { url: "about:blank" });
    const { sessionId } = await command("Target.attachToTarget", { targetId, flatten: true });
    const page = controls((method, params) => command(method, params, sessionId));
    await page.send("Page.enable");
    await page.send("Page.addScriptToEvaluateOnNewDocument", { source: `(${takeOverTheClock})()` });
    await page.send("Emulation.setFocusEmulationEnabled", { enabled: true });
    await page.send("Emulation.setDeviceMetricsOverride", { width: 1280, height: 800, deviceScaleFactor: 1, mobile: false });
    await page.send("Page.navigate", { url: `http://127.0.0.1:${server.address().port}/` });
    while ((await page.boxes(".lobby")).length === 0) await page.wait(50);
    await steps(page);
  } finally {
    command("Browser.close");
    await closed;
    server.close();
    rmSync(folder, { recursive: true, force: true, maxRetries: 5 });
  }
}
