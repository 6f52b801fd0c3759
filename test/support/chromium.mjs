// Drives the built site in Chromium, for what Stet's own tabs can't emulate.
import { spawn } from "node:child_process";
import { once } from "node:events";
import { mkdir, mkdtemp, readFile, rm, writeFile } from "node:fs/promises";
import { createServer } from "node:http";
import { tmpdir } from "node:os";
import { extname, join } from "node:path";

const types = { ".html": "text/html", ".js": "text/javascript", ".svg": "image/svg+xml" };

async function serve(site) {
  const server = createServer(async (request, response) => {
    const path = new URL(request.url, "http://site").pathname.replace(/\/$/, "/index.html");
    const body = await readFile(join(site, path)).catch(() => null);
    response.writeHead(body ? 200 : 404, { "content-type": types[extname(path)] ?? "text/plain" });
    response.end(body);
  });
  await once(server.listen(0, "127.0.0.1"), "listening");
  return server;
}

// Returns a function that sends a DevTools command, and waits for its answer.
function connect(browser) {
  const waiting = new Map();
  let sent = 0, unread = "";
  browser.stdio[4].setEncoding("utf8").on("data", chunk => {
    const messages = (unread + chunk).split("\0");
    unread = messages.pop();
    for (const message of messages.map(text => JSON.parse(text))) waiting.get(message.id)?.(message);
  });

  return (method, params, sessionId) => new Promise((resolve, reject) => {
    setTimeout(() => reject(new Error(`${method} got no answer`)), 60_000).unref();
    waiting.set(++sent, ({ result, error }) => error ? reject(new Error(error.message)) : resolve(result));
    browser.stdio[3].write(JSON.stringify({ id: sent, method, params, sessionId }) + "\0");
  });
}

// This runs in the page. It gives the RGBA bytes in each match's box, in base 64.
async function pixelsOf(png, selector) {
  const picture = await createImageBitmap(new Blob([Uint8Array.from(atob(png), c => c.charCodeAt(0))]));
  const canvas = new OffscreenCanvas(picture.width, picture.height).getContext("2d");
  canvas.drawImage(picture, 0, 0);
  return [...document.querySelectorAll(selector)].map(element => {
    const box = element.getBoundingClientRect();
    const { data } = canvas.getImageData(...[box.x, box.y, box.width, box.height].map(Math.round));
    return btoa(Array.from(data, byte => String.fromCharCode(byte)).join(""));
  });
}

const linear = Array.from({ length: 256 }, (_, byte) =>
  byte <= 10 ? byte / 255 / 12.92 : ((byte / 255 + 0.055) / 1.055) ** 2.4);

// Each pixel's luminance, as WCAG defines it.
function luminances(base64) {
  const bytes = Buffer.from(base64, "base64");
  return new Float32Array(bytes.length / 4).map((_, i) =>
    0.2126 * linear[bytes[i * 4]] + 0.7152 * linear[bytes[i * 4 + 1]] + 0.0722 * linear[bytes[i * 4 + 2]]);
}

// Calls `use` with a function that opens an address in a fresh tab, with these media features.
export async function withChromium(use) {
  const server = await serve(process.env.SITE);
  const profile = await mkdtemp(join(tmpdir(), "nine-keys-"));
  const browser = spawn(
    process.env.CHROME ?? process.env.CHROME_PATH ?? "chromium",
    ["--headless", "--no-sandbox", "--remote-debugging-pipe", `--user-data-dir=${profile}`],
    { stdio: ["ignore", "ignore", "ignore", "pipe", "pipe"] },
  );
  const exit = once(browser, "exit");
  const command = connect(browser);

  async function open(address, media, width) {
    const { browserContextId } = await command("Target.createBrowserContext");
    const { targetId } = await command("Target.createTarget", { url: "about:blank", browserContextId });
    const { sessionId } = await command("Target.attachToTarget", { targetId, flatten: true });
    const send = (method, params) => command(method, params, sessionId);
    const run = async (code, ...values) => {
      const expression = `(${code})(...${JSON.stringify(values)})`;
      const reply = await send("Runtime.evaluate", { expression, awaitPromise: true, returnByValue: true });
      if (reply.exceptionDetails) throw new Error(reply.exceptionDetails.exception.description);
      return reply.result.value;
    };
    let taken;
    const picture = async () => taken ??= (await send("Page.captureScreenshot")).data;
    const nextFrame = () => {
      taken = undefined;
      return run(() => new Promise(done => requestAnimationFrame(() => setTimeout(done))));
    };

    // With reduced motion, a picture never catches a color that's partway through a change.
    const features = Object.entries({ ...media, "prefers-reduced-motion": "reduce" });
    await send("Emulation.setEmulatedMedia", { features: features.map(([name, value]) => ({ name, value })) });
    await send("Emulation.setDeviceMetricsOverride", { width, height: 800, deviceScaleFactor: 1, mobile: false });
    await send("Page.navigate", { url: `http://127.0.0.1:${server.address().port}${address}` });
    for (let frames = 0; !(await run(() => document.activeElement?.id === "order")); frames++) {
      if (frames > 3000) throw new Error("the page didn't open");
      await nextFrame();
    }

    return {
      // A line break is Enter.
      async type(keys) {
        for (const key of keys) {
          await send("Input.dispatchKeyEvent", { type: "keyDown", key: key === "\n" ? "Enter" : key });
          await nextFrame();
        }
      },
      async click(selector) {
        await run(selector => document.querySelector(selector).click(), selector);
        await nextFrame();
      },
      // A broad fingertip, at pixels from an element's top left corner.
      async tap(selector, x, y) {
        const box = await run(one => document.querySelector(one).getBoundingClientRect().toJSON(), selector);
        const finger = { x: box.x + x, y: box.y + y, radiusX: 12, radiusY: 12 };
        await send("Input.dispatchTouchEvent", { type: "touchStart", touchPoints: [finger] });
        await send("Input.dispatchTouchEvent", { type: "touchEnd", touchPoints: [] });
        await nextFrame();
      },
      text: selector => run(one => document.querySelector(one).textContent, selector),
      classes: selector => run(all => [...document.querySelectorAll(all)].map(it => it.className), selector),
      pixels: async selector => (await run(pixelsOf, await picture(), selector)).map(luminances),
      async screenshot(name) {
        await mkdir("tmp/screenshots", { recursive: true });
        await writeFile(`tmp/screenshots/${name}.png`, await picture(), "base64");
      },
      close: () => command("Target.disposeBrowserContext", { browserContextId }),
    };
  }

  try {
    await use(open);
  } finally {
    browser.kill();
    await exit;
    server.close();
    await rm(profile, { recursive: true, force: true, maxRetries: 10 });
  }
}
