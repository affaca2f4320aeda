// Opens the built site in Chromium, and drives it by the DevTools protocol.
import { spawn } from "node:child_process";
import { once } from "node:events";
import { mkdtemp, readFile, rm } from "node:fs/promises";
import { createServer } from "node:http";
import { tmpdir } from "node:os";
import { extname, join } from "node:path";

const contentTypes = { ".html": "text/html", ".js": "text/javascript", ".svg": "image/svg+xml" };

async function serve(site) {
  const server = createServer(async (request, response) => {
    const file = join(site, request.url === "/" ? "index.html" : request.url);
    const body = await readFile(file).catch(() => null);
    response.writeHead(body ? 200 : 404, { "content-type": contentTypes[extname(file)] ?? "" });
    response.end(body);
  });
  await once(server.listen(0, "127.0.0.1"), "listening");
  return server;
}

// Returns a function that sends a command and waits for its result.
function connect(browser) {
  const waiting = new Map();
  let lastId = 0, unread = "";
  browser.stdio[4].setEncoding("utf8").on("data", text => {
    const messages = (unread + text).split("\0");
    unread = messages.pop();
    for (const message of messages.map(json => JSON.parse(json))) waiting.get(message.id)?.(message);
  });
  return async (method, params = {}, sessionId) => {
    const reply = new Promise(resolve => waiting.set(++lastId, resolve));
    browser.stdio[3].write(JSON.stringify({ id: lastId, method, params, sessionId }) + "\0");
    const { result, error } = await reply;
    if (error) throw new Error(`${method}: ${error.message}`);
    return result;
  };
}

// This runs in the page, which then has a frame only when `playFrame` gives it one.
function holdFrames() {
  let now = 0, callbacks = [];
  window.requestAnimationFrame = callback => callbacks.push(callback);
  window.playFrame = async ms => {
    now += ms;
    for (const callback of callbacks.splice(0)) callback(now);
    await new Promise(resolve => setTimeout(resolve));
  };
}

export async function withTab(steps) {
  const server = await serve(process.env.SITE);
  const profile = await mkdtemp(join(tmpdir(), "empty-cone-"));
  const flags = ["--headless", "--remote-debugging-pipe", `--user-data-dir=${profile}`];

  // Chromium has no sandbox for root, and won't start without being told so.
  if (process.getuid?.() === 0) flags.push("--no-sandbox");
  const browser = spawn(process.env.CHROME_PATH ?? "chromium", flags, {
    stdio: ["ignore", "ignore", "ignore", "pipe", "pipe"],
  });
  const command = connect(browser);
  try {
    const { targetId } = await command("Target.createTarget", { url: "about:blank" });
    const { sessionId } = await command("Target.attachToTarget", { targetId, flatten: true });
    const send = (method, params) => command(method, params, sessionId);

    // Calls a function in the page, where it sees nothing but its arguments.
    async function run(code, ...args) {
      const { result, exceptionDetails } = await send("Runtime.evaluate", {
        expression: `(${code})(...${JSON.stringify(args)})`,
        awaitPromise: true,
        returnByValue: true,
      });
      if (exceptionDetails) throw new Error(exceptionDetails.exception.description);
      return result.value;
    }

    // Loads the game in a browser that has saved this and nothing else.
    async function open(saved) {
      const { identifier } = await send("Page.addScriptToEvaluateOnNewDocument", {
        source: `(${holdFrames})(); localStorage.clear(); Object.assign(localStorage, ${JSON.stringify(saved)})`,
      });
      await send("Page.navigate", { url: `http://127.0.0.1:${server.address().port}/` });
      await run(async () => {
        while (!document.querySelector(".stage")) await new Promise(resolve => setTimeout(resolve, 20));
      });
      await send("Page.removeScriptToEvaluateOnNewDocument", { identifier });
    }

    // Chromium's own first tab may open in front of this one, whose timers would then crawl.
    await send("Emulation.setFocusEmulationEnabled", { enabled: true });
    await send("Page.enable");
    await steps({ send, run, open });
  } finally {
    command("Browser.close");
    await once(browser, "exit");
    server.close();
    await rm(profile, { recursive: true, maxRetries: 5 });
  }
}
