// Serves the built page, and runs checks on it in Chromium.
import { spawn } from "node:child_process";
import { once } from "node:events";
import { mkdtemp, readFile, rm } from "node:fs/promises";
import { createServer } from "node:http";
import { tmpdir } from "node:os";
import { extname, join } from "node:path";

const types = { ".html": "text/html", ".js": "text/javascript", ".css": "text/css" };
const server = createServer(async (request, response) => {
  const file = new URL(request.url, "http://127.0.0.1").pathname.replace(/\/$/, "/index.html");
  const body = await readFile(join(process.env.SITE, file)).catch(() => null);
  response.writeHead(body ? 200 : 404, { "content-type": types[extname(file)] ?? "text/plain" });
  response.end(body);
});
await once(server.listen(0, "127.0.0.1"), "listening");

// Chromium keeps its sandbox, unless that has been turned off for Stet's own page tests.
const profile = await mkdtemp(join(tmpdir(), "clap-"));
const flags = ["--headless", "--remote-debugging-pipe", "--disable-background-networking"];
if (process.env.STET_NO_BROWSER_SANDBOX === "1") flags.push("--no-sandbox");
const chromium = spawn(
  process.env.CHROME || process.env.CHROME_PATH || "chromium",
  [...flags, `--user-data-dir=${profile}`],
  { stdio: ["ignore", "ignore", "ignore", "pipe", "pipe"], timeout: 300_000 },
);

// Its DevTools protocol is JSON, with a zero byte after each message.
const awaited = new Map();
let lastId = 0;
let unread = "";
chromium.stdio[4].setEncoding("utf8").on("data", (text) => {
  const messages = (unread + text).split("\0");
  unread = messages.pop();
  for (const message of messages.map((json) => JSON.parse(json))) {
    awaited.get(message.id ?? `${message.sessionId} ${message.method}`)?.(message);
  }
});

function next(key) {
  return new Promise((resolve) => awaited.set(key, resolve));
}

async function send(method, params, sessionId) {
  chromium.stdio[3].write(JSON.stringify({ id: ++lastId, method, params, sessionId }) + "\0");
  const { result, error } = await next(lastId);
  if (error) throw new Error(`${method}: ${error.message}`);
  return result;
}

// Runs a function in a fresh page. `saved` is what the browser has in its storage as that loads.
export async function inPage(work, args, saved = {}) {
  const { targetId } = await send("Target.createTarget", { url: "about:blank" });
  const { sessionId } = await send("Target.attachToTarget", { targetId, flatten: true });
  await send("Page.enable", {}, sessionId);
  const source = `localStorage.clear(); Object.assign(localStorage, ${JSON.stringify(saved)})`;
  await send("Page.addScriptToEvaluateOnNewDocument", { source }, sessionId);
  const loaded = next(`${sessionId} Page.loadEventFired`);
  await send("Page.navigate", { url: `http://127.0.0.1:${server.address().port}/` }, sessionId);
  await loaded;

  const expression = `{ ${press}; (${work})(...${JSON.stringify(args)}) }`;
  const options = { expression, awaitPromise: true, returnByValue: true };
  const { result, exceptionDetails } = await send("Runtime.evaluate", options, sessionId);
  await send("Target.closeTarget", { targetId });
  if (exceptionDetails) throw new Error(exceptionDetails.exception.description);
  return result.value;
}

// This runs in the page, where `work` can call it. It waits for the button to be there.
async function press(label) {
  const pause = () => new Promise((resolve) => setTimeout(resolve, 50));
  const find = () =>
    [...document.querySelectorAll("button:enabled, [role=tab]")].find(
      (button) => button.textContent.trim() === label,
    );
  for (let tries = 0; !find(); tries++) {
    if (tries === 400) throw new Error(`there's no button "${label}"`);
    await pause();
  }

  find().click();
  await pause();
}

export async function runChecks(checks) {
  for (const [title, check] of Object.entries(checks)) {
    try {
      await check();
      console.log(`passed: ${title}`);
    } catch (error) {
      console.error(`FAILED: ${title}: ${error.message}`);
      process.exitCode = 1;
    }
  }

  send("Browser.close");
  await once(chromium, "exit");
  server.close();
  await rm(profile, { recursive: true, force: true, maxRetries: 10 });
}
