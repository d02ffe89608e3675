// Opens the built site in Chromium, for what Stet's page tests can't set up, such as forced colors.
import { spawn } from "node:child_process";
import { once } from "node:events";
import { mkdtempSync, readFileSync, rmSync } from "node:fs";
import { createServer } from "node:http";
import { tmpdir } from "node:os";
import { extname, join } from "node:path";

const types = { ".html": "text/html", ".js": "text/javascript", ".svg": "image/svg+xml" };

function serve(request, response) {
  const { pathname } = new URL(request.url, "http://localhost");
  const file = join(process.env.SITE, pathname === "/" ? "index.html" : pathname);
  try {
    const body = readFileSync(file);
    response.writeHead(200, { "content-type": types[extname(file)] ?? "text/plain" }).end(body);
  } catch {
    response.writeHead(404).end();
  }
}

// Returns a function that sends a DevTools command, and waits for its answer.
function connect(browser) {
  const waiting = new Map();
  let lastId = 0;
  let unread = "";
  browser.stdio[4].setEncoding("utf8").on("data", (chunk) => {
    const messages = (unread + chunk).split("\0");
    unread = messages.pop();
    for (const message of messages.map((text) => JSON.parse(text))) waiting.get(message.id)?.(message);
  });

  return (method, params = {}, sessionId) =>
    new Promise((resolve, reject) => {
      waiting.set(++lastId, ({ result, error }) => (error ? reject(new Error(error.message)) : resolve(result)));
      browser.stdio[3].write(JSON.stringify({ id: lastId, method, params, sessionId }) + "\0");
    });
}

// Each tab has storage of its own.
async function openTab(send, address, media) {
  const { browserContextId } = await send("Target.createBrowserContext");
  const { targetId } = await send("Target.createTarget", { url: "about:blank", browserContextId });
  const { sessionId } = await send("Target.attachToTarget", { targetId, flatten: true });
  const command = (method, params) => send(method, params, sessionId);
  const features = Object.entries(media).map(([name, value]) => ({ name, value }));
  await command("Emulation.setEmulatedMedia", { features });
  await command("Emulation.setDeviceMetricsOverride", { width: 1100, height: 1100, deviceScaleFactor: 2, mobile: false });
  await command("Page.navigate", { url: address });

  // Calls a function in the page.
  async function run(code, ...values) {
    const expression = `(${code})(...${JSON.stringify(values)})`;
    const answer = await command("Runtime.evaluate", { expression, awaitPromise: true, returnByValue: true });
    if (answer.exceptionDetails) throw new Error(answer.exceptionDetails.exception.description);
    return answer.result.value;
  }

  // Waits for the page to be drawn, and skips to the end of any fading.
  const settle = () =>
    run(async () => {
      do await new Promise((resolve) => requestAnimationFrame(() => setTimeout(resolve)));
      while (!document.querySelector(".guest"));
      for (const animation of document.getAnimations()) animation.cancel();
    });

  await settle();
  return {
    run,
    screenshot: async () => (await command("Page.captureScreenshot")).data,
    async click(name) {
      await run((name) => {
        const buttons = [...document.querySelectorAll("button")];
        buttons.find((button) => (button.ariaLabel ?? button.textContent) === name).click();
      }, name);
      await settle();
    },
    async type(text) {
      await run(() => document.querySelector("input").focus());
      await command("Input.insertText", { text });
      await settle();
    },
  };
}

// Passes `steps` a function that opens a path in a new tab, with the given media features.
export async function withChromium(steps) {
  const server = createServer(serve).listen(0, "127.0.0.1");
  await once(server, "listening");
  const profile = mkdtempSync(join(tmpdir(), "reunion-"));
  const flags = ["--headless", "--remote-debugging-pipe", `--user-data-dir=${profile}`];
  if (process.getuid?.() === 0) flags.push("--no-sandbox"); // Chromium has no sandbox for root.
  const browser = spawn(process.env.CHROME_PATH ?? "chromium", flags, {
    stdio: ["ignore", "ignore", "ignore", "pipe", "pipe"],
  });

  const exited = once(browser, "exit");
  const send = connect(browser);
  try {
    await steps((path, media) => openTab(send, `http://127.0.0.1:${server.address().port}${path}`, media));
  } finally {
    send("Browser.close");
    await exited;
    server.close();
    rmSync(profile, { recursive: true, force: true, maxRetries: 10 });
  }
}
