// Serves the built site, and drives it in Chromium on the real clock, with real mouse events.
import { spawn } from "node:child_process";
import fs from "node:fs";
import http from "node:http";
import os from "node:os";
import path from "node:path";

const types = { ".html": "text/html", ".js": "text/javascript", ".svg": "image/svg+xml" };

export const sleep = (ms) => new Promise((wake) => setTimeout(wake, ms));

// Calls `play` with a function that opens a window, and then stops the browser and the server.
export async function withChromium(site, play) {
  const server = http.createServer((request, reply) => {
    const file = path.join(site, request.url === "/" ? "index.html" : request.url);
    reply.setHeader("content-type", types[path.extname(file)] ?? "text/html");
    reply.end(fs.existsSync(file) ? fs.readFileSync(file) : "<p>A blank page</p>");
  });
  await new Promise((ready) => server.listen(0, "127.0.0.1", ready));
  const origin = `http://127.0.0.1:${server.address().port}`;

  const profile = fs.mkdtempSync(path.join(os.tmpdir(), "mirror-mint-"));
  const flags = ["--headless=new", "--remote-debugging-pipe", `--user-data-dir=${profile}`];
  if (process.getuid() === 0) flags.push("--no-sandbox");
  const browser = spawn(process.env.CHROME_PATH ?? "chromium", flags, {
    stdio: ["ignore", "ignore", "ignore", "pipe", "pipe"],
    timeout: 45 * 60_000,
  });

  const waiting = new Map();
  let lastId = 0, unread = "";
  browser.stdio[4].setEncoding("utf8").on("data", (text) => {
    const messages = (unread + text).split("\0");
    unread = messages.pop();
    for (const message of messages.map((one) => JSON.parse(one))) waiting.get(message.id)?.(message);
  });

  const send = (method, params, sessionId) => new Promise((resolve, reject) => {
    waiting.set(++lastId, ({ error, result }) => error ? reject(Error(error.message)) : resolve(result));
    browser.stdio[3].write(JSON.stringify({ id: lastId, method, params, sessionId }) + "\0");
  });

  async function openWindow() {
    const { targetId } = await send("Target.createTarget", { url: "about:blank", newWindow: true });
    const { sessionId } = await send("Target.attachToTarget", { targetId, flatten: true });
    const size = { width: 1280, height: 1100, deviceScaleFactor: 1, mobile: false };
    await send("Emulation.setDeviceMetricsOverride", size, sessionId);

    // Calls a function in the page.
    async function run(code, argument) {
      const expression = `(${code})(${JSON.stringify(argument)})`;
      const answer = await send("Runtime.evaluate", { expression, returnByValue: true }, sessionId);
      if (answer.exceptionDetails) throw Error(answer.result.description);
      return answer.result.value;
    }

    const text = (selector) => run(
      (query) => [...document.querySelectorAll(query)].map((one) => one.textContent).join(" "),
      selector,
    );

    async function visit(address) {
      await send("Page.navigate", { url: origin + address }, sessionId);
      while (!(await text("p").catch(() => ""))) await sleep(10);
    }

    async function click(selector) {
      const { x, y } = await run((query) => {
        const box = document.querySelector(query).getBoundingClientRect();
        return { x: box.x + box.width / 2, y: box.y + box.height / 2 };
      }, selector);

      for (const type of ["mousePressed", "mouseReleased"]) {
        await send("Input.dispatchMouseEvent", { type, x, y, button: "left", clickCount: 1 }, sessionId);
      }
    }

    await visit("/blank");
    return { run, text, visit, click, close: () => send("Target.closeTarget", { targetId }) };
  }

  try {
    await play(openWindow);
  } finally {
    const exited = new Promise((done) => browser.on("exit", done));
    send("Browser.close");
    await exited;
    server.close();
    fs.rmSync(profile, { recursive: true, force: true, maxRetries: 5 });
  }
}
