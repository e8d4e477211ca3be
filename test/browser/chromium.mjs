// Serves the built site on the loopback address, and drives one Chromium tab that shows it.
import { spawn } from "node:child_process";
import { once } from "node:events";
import { mkdtemp, readFile, rm } from "node:fs/promises";
import { createServer } from "node:http";
import { tmpdir } from "node:os";
import { extname, join } from "node:path";

const contentTypes = {
  ".html": "text/html",
  ".css": "text/css",
  ".js": "text/javascript",
  ".mjs": "text/javascript",
  ".svg": "image/svg+xml",
  ".wasm": "application/wasm",
};

async function serve(site) {
  const server = createServer(async (request, response) => {
    const { pathname } = new URL(request.url, "http://127.0.0.1");
    const file = join(site, pathname === "/" ? "index.html" : pathname);
    const body = await readFile(file).catch(() => null);
    const type = contentTypes[extname(file)] ?? "application/octet-stream";
    response.writeHead(body ? 200 : 404, { "content-type": type }).end(body);
  });

  await once(server.listen(0, "127.0.0.1"), "listening");
  return server;
}

// Returns a function that sends a DevTools command, and gives its result.
function connect(chromium) {
  const waiting = new Map();
  let lastId = 0;
  let unread = "";
  chromium.stdio[4].setEncoding("utf8").on("data", (text) => {
    const messages = (unread + text).split("\0");
    unread = messages.pop();
    for (const reply of messages.map((message) => JSON.parse(message))) {
      waiting.get(reply.id)?.(reply);
      waiting.delete(reply.id);
    }
  });

  chromium.on("exit", () => waiting.forEach((resolve) => resolve({ error: "Chromium stopped" })));
  return async (method, params = {}, sessionId = undefined) => {
    const id = ++lastId;
    chromium.stdio[3].write(JSON.stringify({ id, method, params, sessionId }) + "\0");
    const { result, error } = await new Promise((resolve) => waiting.set(id, resolve));
    if (error) throw new Error(`${method}: ${JSON.stringify(error)}`);
    return result;
  };
}

// The text of a call that the page can make. A function is sent as its source, so it can use nothing
// but its arguments, which may be other functions.
function callOf(work, values) {
  const isCode = (value) => typeof value === "function" || value instanceof RegExp;
  return `(${work})(${values.map((value) => (isCode(value) ? value : JSON.stringify(value))).join(", ")})`;
}

// This runs in the page. The label is all that the button says, or a pattern for that.
function buttonSaying(label) {
  return [...document.querySelectorAll("button")].find((button) => {
    const says = button.ariaLabel ?? button.textContent;
    return label instanceof RegExp ? label.test(says) : says === label;
  });
}

function tabOn(send, origin) {
  // Calls a function in the page.
  async function run(work, ...values) {
    const { result, exceptionDetails } = await send("Runtime.evaluate", {
      expression: callOf(work, values),
      awaitPromise: true,
      returnByValue: true,
    });

    if (exceptionDetails) throw new Error(exceptionDetails.exception.description);
    return result.value;
  }

  // Calls a function in each later page, before it loads. Returns a function that puts an end to that.
  async function runBeforeLoad(work, ...values) {
    await send("Page.enable");
    const { identifier } = await send("Page.addScriptToEvaluateOnNewDocument", { source: callOf(work, values) });
    return () => send("Page.removeScriptToEvaluateOnNewDocument", { identifier });
  }

  async function waitUntilFound(find, wanted) {
    const deadline = Date.now() + 60_000;
    while (!(await run((find, wanted) => Boolean(find(wanted)), find, wanted))) {
      if (Date.now() > deadline) throw new Error(`${wanted} never appeared`);
      await new Promise((resolve) => setTimeout(resolve, 30));
    }
  }

  const waitFor = (selector) => waitUntilFound((wanted) => document.querySelector(wanted), selector);

  async function click(label) {
    await waitUntilFound(buttonSaying, label);
    await run((find, label) => find(label).click(), buttonSaying, label);
  }

  // For a button that leaves its screen. The page drops a press that comes too soon, so this goes
  // on pressing until the button has gone.
  async function leaveBy(label) {
    await waitUntilFound(buttonSaying, label);
    await run(async (find, label) => {
      const button = find(label);
      const deadline = Date.now() + 60_000;
      while (button.isConnected) {
        if (Date.now() > deadline) throw new Error(`${label} never took a press`);
        button.click();
        await new Promise((resolve) => setTimeout(resolve, 10));
      }
    }, buttonSaying, label);
  }

  async function resize(width, height, deviceScaleFactor = 1) {
    await send("Emulation.setDeviceMetricsOverride", { width, height, deviceScaleFactor, mobile: false });
    await run(() => new Promise((resolve) => requestAnimationFrame(() => requestAnimationFrame(resolve))));
  }

  // Later pages take a press at once, for a script that isn't about presses and has many to make.
  function skipPauses() {
    return runBeforeLoad(() => {
      const later = setTimeout;
      window.setTimeout = (work, ms, ...values) => later(work, ms <= 350 ? Math.min(ms, 10) : ms, ...values);
    });
  }

  // A pull or a lift then ends as soon as it begins.
  function reduceMotion() {
    return send("Emulation.setEmulatedMedia", { features: [{ name: "prefers-reduced-motion", value: "reduce" }] });
  }

  // This is the size that a person picks in the browser's settings.
  const setFont = (pixels) => send("Page.setFontSizes", { fontSizes: { standard: pixels } });
  const textOf = (selector) => run((wanted) => document.querySelector(wanted).textContent, selector);
  const visit = (path) => send("Page.navigate", { url: origin + path });
  return { send, run, runBeforeLoad, waitFor, click, leaveBy, resize, reduceMotion, setFont, skipPauses, textOf, visit };
}

export async function withTab(site, work) {
  const server = await serve(site);
  const profile = await mkdtemp(join(tmpdir(), "knots-"));
  const flags = ["--headless", "--remote-debugging-pipe", `--user-data-dir=${profile}`];

  // Chromium won't start as root with its sandbox on.
  if (process.getuid() === 0) flags.push("--no-sandbox");
  const chromium = spawn(process.env.CHROME_PATH ?? "chromium", flags, {
    stdio: ["ignore", "ignore", "ignore", "pipe", "pipe"],
  });

  const exited = once(chromium, "exit");
  try {
    const send = connect(chromium);
    const { targetId } = await send("Target.createTarget", { url: "about:blank" });
    const { sessionId } = await send("Target.attachToTarget", { targetId, flatten: true });
    const origin = `http://127.0.0.1:${server.address().port}`;
    await work(tabOn((method, params) => send(method, params, sessionId), origin));
  } finally {
    chromium.kill();
    await exited;
    server.close();
    await rm(profile, { recursive: true, force: true, maxRetries: 10 });
  }
}
