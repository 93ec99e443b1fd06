// Opens the built site in Chromium, for the checks that need real time. A page test has only its own.
import { spawn } from "node:child_process";
import { once } from "node:events";
import { existsSync, mkdtempSync, readFileSync, rmSync } from "node:fs";
import { createServer } from "node:http";
import { tmpdir } from "node:os";
import { extname, join } from "node:path";

const types = { ".html": "text/html", ".js": "text/javascript", ".css": "text/css" };

function serve(request, response) {
  const file = join(process.env.SITE, request.url === "/" ? "index.html" : request.url);
  if (!existsSync(file)) return response.writeHead(404).end();
  response.writeHead(200, { "content-type": types[extname(file)] ?? "" }).end(readFileSync(file));
}

// Returns a function that sends a DevTools command to a new tab, and gives its result.
async function launch() {
  const profile = mkdtempSync(join(tmpdir(), "profile-"));
  const browser = spawn(
    process.env.CHROME ?? process.env.CHROME_PATH ?? "chromium",
    ["--headless", "--no-sandbox", "--disable-gpu", "--remote-debugging-pipe", `--user-data-dir=${profile}`],
    { detached: true, stdio: ["ignore", "ignore", "ignore", "pipe", "pipe"] },
  );
  process.on("exit", () => {
    process.kill(-browser.pid, "SIGKILL");
    rmSync(profile, { recursive: true, force: true, maxRetries: 10 });
  });

  const waiting = [];
  let unread = "", sessionId;
  browser.stdio[4].setEncoding("utf8").on("data", text => {
    const messages = (unread + text).split("\0");
    unread = messages.pop();
    for (const message of messages.map(it => JSON.parse(it))) waiting[message.id]?.(message);
  });

  async function send(method, params = {}) {
    browser.stdio[3].write(JSON.stringify({ id: waiting.length, method, params, sessionId }) + "\0");
    const { result, error } = await new Promise(resolve => waiting.push(resolve));
    if (error ?? result.exceptionDetails) throw new Error(JSON.stringify(error ?? result));
    return result;
  }

  const { targetId } = await send("Target.createTarget", { url: "about:blank" });
  ({ sessionId } = await send("Target.attachToTarget", { targetId, flatten: true }));
  return send;
}

// Runs a check on the page, and then ends the script. It fails if that takes over five minutes.
export async function withPage(width, height, check) {
  setTimeout(() => { throw new Error("The page has stopped responding."); }, 300_000);
  const server = createServer(serve).listen(0, "127.0.0.1");
  await once(server, "listening");
  const send = await launch();
  await send("Emulation.setDeviceMetricsOverride", { width, height, deviceScaleFactor: 1, mobile: false });

  // Calls a function in the page.
  async function run(code, ...values) {
    const expression = `(${code})(...${JSON.stringify(values)})`;
    return (await send("Runtime.evaluate", { expression, awaitPromise: true, returnByValue: true })).result.value;
  }

  async function visit() {
    await send("Page.navigate", { url: `http://127.0.0.1:${server.address().port}/` });
    while (!(await run(() => document.querySelector(".river") !== null))) await painted();
  }

  async function painted() {
    await run(() => new Promise(resolve => requestAnimationFrame(() => requestAnimationFrame(resolve))));
    await send("Page.captureScreenshot");
  }

  const middleOf = selector => run(selector => {
    const element = document.querySelector(selector);
    element.scrollIntoView({ block: "nearest" });
    const box = element.getBoundingClientRect();
    return { x: box.x + box.width / 2, y: box.y + box.height / 2 };
  }, selector);

  async function click(point, clickCount = 1) {
    for (const type of ["mousePressed", "mouseReleased"]) {
      await send("Input.dispatchMouseEvent", { type, ...point, button: "left", clickCount });
    }
  }

  await visit();
  await check({ send, run, visit, painted, middleOf, click });
  process.exit(0);
}
