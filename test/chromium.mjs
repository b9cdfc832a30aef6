// Drives the built site in Chromium, for what a page test can't do or see. It runs in real time.
import { spawn } from "node:child_process";
import { once } from "node:events";
import { mkdtemp, readFile, rm } from "node:fs/promises";
import { createServer } from "node:http";
import { tmpdir } from "node:os";
import { extname, join } from "node:path";
import { setTimeout as sleep } from "node:timers/promises";

const types = { ".html": "text/html", ".js": "text/javascript", ".css": "text/css", ".svg": "image/svg+xml" };

// Serves the game at /, and a page to leave it for at /elsewhere.
async function serve() {
  const server = createServer(async (request, response) => {
    const path = new URL(request.url, "http://127.0.0.1").pathname;
    if (path === "/elsewhere") return response.writeHead(200, { "content-type": "text/html" }).end("<p>Elsewhere");
    const file = join(process.env.SITE, path === "/" ? "index.html" : path);
    const body = await readFile(file).catch(() => null);
    response.writeHead(body ? 200 : 404, { "content-type": types[extname(file)] ?? "text/plain" }).end(body);
  });
  await once(server.listen(0, "127.0.0.1"), "listening");
  return server;
}

// Gives a function that sends Chromium a command of its DevTools protocol, and awaits the answer.
function connect(chromium) {
  const waiting = new Map();
  let unread = "", lastId = 0;
  chromium.stdio[4].setEncoding("utf8").on("data", (text) => {
    const messages = (unread + text).split("\0");
    unread = messages.pop();
    for (const message of messages.map((json) => JSON.parse(json))) waiting.get(message.id)?.(message);
  });
  return (method, params = {}, sessionId) =>
    new Promise((resolve, reject) => {
      waiting.set(++lastId, ({ result, error }) => (error ? reject(Error(`${method}: ${error.message}`)) : resolve(result)));
      chromium.stdio[3].write(JSON.stringify({ id: lastId, method, params, sessionId }) + "\0");
    });
}

async function openTab(send, origin) {
  const { targetId } = await send("Target.createTarget", { url: "about:blank" });
  const { sessionId } = await send("Target.attachToTarget", { targetId, flatten: true });
  const tab = {
    send: (method, params) => send(method, params, sessionId),

    // Runs a function in the page, and gives its result.
    async run(code, ...args) {
      const expression = `(${code})(...${JSON.stringify(args)})`;
      const { result, exceptionDetails } = await tab.send("Runtime.evaluate", { expression, returnByValue: true });
      if (exceptionDetails) throw Error(exceptionDetails.exception.description);
      return result.value;
    },

    // A page that's on its way in or out can't answer, which counts as not yet.
    async until(code, ...args) {
      for (const deadline = Date.now() + 60_000; Date.now() < deadline; await sleep(50)) {
        if (await tab.run(code, ...args).catch(() => false)) return;
      }
      throw Error(`this never came true: ${code} ${args}`);
    },

    shows: (text) => tab.until((text) => document.body.innerText.includes(text), text),

    async visit(path) {
      await tab.send("Page.navigate", { url: origin + path });
      await tab.shows(path === "/" ? "Start the shift" : "Elsewhere");
    },

    key: (type, code, key = code) => tab.send("Input.dispatchKeyEvent", { type, code, key }),

    async press(code, key) {
      await tab.key("keyDown", code, key);
      await tab.key("keyUp", code, key);
    },

    // Moves the mouse to a button, and then sends these events, such as "mousePressed".
    async point(label, ...events) {
      const place = await tab.run((label) => {
        const button = [...document.querySelectorAll("button")].find((it) => (it.ariaLabel ?? it.innerText) === label);
        const box = button.getBoundingClientRect();
        return { x: box.x + box.width / 2, y: box.y + box.height / 2 };
      }, label);
      await tab.send("Input.dispatchMouseEvent", { type: "mouseMoved", ...place });
      for (const type of events) await tab.send("Input.dispatchMouseEvent", { type, ...place, button: "left", clickCount: 1 });
    },

    click: (label) => tab.point(label, "mousePressed", "mouseReleased"),
    close: () => send("Target.closeTarget", { targetId }),
  };
  await tab.send("Emulation.setDeviceMetricsOverride", { width: 667, height: 400, deviceScaleFactor: 1, mobile: false });
  return tab;
}

// Runs `steps`, which is given a function that opens a blank tab.
export async function withChromium(steps) {
  const [server, profile] = [await serve(), await mkdtemp(join(tmpdir(), "polish-"))];

  // Chromium keeps its sandbox, unless it's turned off in the same way as for the page tests.
  const flags = ["--headless", "--mute-audio", "--remote-debugging-pipe", `--user-data-dir=${profile}`];
  if (process.env.STET_NO_BROWSER_SANDBOX === "1") flags.push("--no-sandbox");
  const chromium = spawn(process.env.CHROME_PATH ?? "chromium", flags, { stdio: ["ignore", "ignore", "ignore", "pipe", "pipe"] });
  const [send, ended] = [connect(chromium), once(chromium, "exit")];
  try {
    await steps(() => openTab(send, `http://127.0.0.1:${server.address().port}`));
  } finally {
    send("Browser.close");
    await ended;
    server.close();
    await rm(profile, { recursive: true, force: true, maxRetries: 10 });
  }
}
