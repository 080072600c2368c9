// Opens the built page in Chromium, for what Stet's page tests can't do to a browser.
import { spawn } from "node:child_process";
import { once } from "node:events";
import { mkdtempSync, readFileSync } from "node:fs";
import { rm } from "node:fs/promises";
import { createServer } from "node:http";
import { tmpdir } from "node:os";
import { join } from "node:path";
import { setTimeout as sleep } from "node:timers/promises";

// Asks until the answer is yes, since a busy machine may take a while.
export async function eventually(what, isTrue) {
  for (const end = Date.now() + 60_000; Date.now() < end; await sleep(100)) {
    if (await isTrue()) return;
  }
  throw new Error(`Gave up waiting until ${what}.`);
}

async function serve() {
  const server = createServer((request, response) => {
    const { pathname } = new URL(request.url, "http://localhost");
    try {
      const body = readFileSync(join(process.env.SITE, pathname === "/" ? "index.html" : pathname));
      const type = pathname.endsWith(".js") ? "text/javascript" : "text/html";
      response.setHeader("content-type", type);
      response.end(body);
    } catch {
      response.writeHead(404).end();
    }
  });
  await once(server.listen(0, "127.0.0.1").unref(), "listening");
  return `http://127.0.0.1:${server.address().port}/`;
}

// Returns a function that sends a DevTools command, and gives its answer.
function connect(browser) {
  const waiting = new Map();
  let unread = "", lastId = 0;
  browser.stdio[4].setEncoding("utf8").on("data", (text) => {
    const messages = (unread + text).split("\0");
    unread = messages.pop();
    for (const message of messages.map(JSON.parse)) waiting.get(message.id)?.(message);
  });

  return async (method, params = {}, sessionId) => {
    const id = ++lastId;
    browser.stdio[3].write(JSON.stringify({ id, method, params, sessionId }) + "\0");
    const { result, error } = await new Promise((resolve) => waiting.set(id, resolve));
    if (error) throw new Error(`${method}: ${error.message}`);
    return result;
  };
}

// `setUp` is run in the page before its own script is.
export async function withPage({ flags = [], width, height, isPhone = false, setUp }, play) {
  const profile = mkdtempSync(join(tmpdir(), "rivers-"));
  const browser = spawn(process.env.CHROME_PATH ?? "chromium", [
    "--headless", "--remote-debugging-pipe", `--user-data-dir=${profile}`, ...flags,
    ...(process.env.STET_NO_BROWSER_SANDBOX ? ["--no-sandbox"] : []),
  ], { stdio: ["ignore", "ignore", "ignore", "pipe", "pipe"] });
  const exit = once(browser, "exit");
  const sendToBrowser = connect(browser);
  try {
    const { targetId } = await sendToBrowser("Target.createTarget", { url: "about:blank" });
    const { sessionId } = await sendToBrowser("Target.attachToTarget", { targetId, flatten: true });
    const send = (method, params) => sendToBrowser(method, params, sessionId);

    // Calls a function in the page.
    const run = async (action, ...values) => {
      const expression = `(${action})(...${JSON.stringify(values)})`;
      const { result, exceptionDetails } =
        await send("Runtime.evaluate", { expression, awaitPromise: true, returnByValue: true });
      if (exceptionDetails) throw new Error(exceptionDetails.exception.description);
      return result.value;
    };
    const shows = (words) => run((words) => !!document.body?.innerText.includes(words), words);
    const waitFor = (words) => eventually(`the page shows "${words}"`, () => shows(words));
    const click = (label) => run((label) => {
      [...document.querySelectorAll("button")].find((it) => it.innerText.trim() === label).click();
    }, label);
    const resize = (width, height) => send("Emulation.setDeviceMetricsOverride", {
      width, height, deviceScaleFactor: 1, mobile: isPhone,
    });

    await send("Page.enable");
    await resize(width, height);
    await send("Emulation.setTouchEmulationEnabled", { enabled: isPhone });
    if (setUp) await send("Page.addScriptToEvaluateOnNewDocument", { source: `(${setUp})()` });
    await send("Page.navigate", { url: await serve() });
    await waitFor("Start the thaw");
    await play({ send, sendToBrowser, run, shows, waitFor, click, resize });
  } finally {
    browser.kill();
    await exit;

    // Chromium's helpers may write a last file after it has gone, which rmSync's retries miss.
    await rm(profile, { recursive: true, force: true, maxRetries: 20 });
  }
}
