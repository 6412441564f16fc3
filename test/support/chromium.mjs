// Opens the built site in Chromium, and serves whatever it downloads back, once, at /downloads/.
import { spawn } from "node:child_process";
import { once } from "node:events";
import { mkdtemp, readFile, rm } from "node:fs/promises";
import { createServer } from "node:http";
import { tmpdir } from "node:os";
import { extname, join } from "node:path";
import { pageTools } from "./page.mjs";

const types = { ".html": "text/html", ".js": "text/javascript", ".svg": "image/svg+xml" };

async function serve(scratch) {
  const server = createServer(async (request, response) => {
    const path = request.url === "/" ? "/index.html" : request.url;
    const root = path.startsWith("/downloads/") ? scratch : process.env.SITE;
    const body = await readFile(join(root, path)).catch(() => null);
    if (root === scratch && body?.length) await rm(join(root, path));
    const type = types[extname(path)] ?? "application/octet-stream";
    response.writeHead(body?.length ? 200 : 404, { "content-type": type }).end(body);
  });
  await once(server.listen(0, "127.0.0.1"), "listening");
  return server.unref();
}

// Returns a function that sends one DevTools command, and waits for its result.
function connect(browser) {
  const waiting = [];
  let unread = "";
  browser.stdio[4].setEncoding("utf8").on("data", (text) => {
    const messages = (unread + text).split("\0");
    unread = messages.pop();
    for (const message of messages.map((json) => JSON.parse(json))) waiting[message.id]?.(message);
  });

  return async (method, params, sessionId) => {
    browser.stdio[3].write(JSON.stringify({ id: waiting.length, method, params, sessionId }) + "\0");
    const { result, error } = await new Promise((resolve) => waiting.push(resolve));
    if (error) throw new Error(`${method}: ${error.message}`);
    return result;
  };
}

// Runs a function in the page, with the tools from page.mjs, and returns its result.
export function inPage(run, argument) {
  return onOneDevice((visit) => visit(run, argument));
}

// Gives `use` a function like inPage whose calls share one tab, and one that sends it a DevTools command.
export function inOneTab(use) {
  return withServer((scratch, server) => open(scratch, server, use));
}

// The same, in a browser that has all of its own dialogs, on a screen that isn't there. `use` also gets
// a function that sends a command to the browser, or to any of its sessions.
export function inOneWindow(use) {
  return withServer((scratch, server) => open(scratch, server, use, ["--ozone-platform=headless", "--ozone-override-screen-size=1440,900", "--no-first-run"]));
}

// Gives `use` a function like inPage. Its visits share a profile, and each ends as a crash would.
export function onOneDevice(use) {
  return withServer((scratch, server) => use((run, argument) => open(scratch, server, (call) => call(run, argument))));
}

async function withServer(use) {
  const scratch = await mkdtemp(join(tmpdir(), "feathers-"));
  const server = await serve(scratch);
  try {
    return await use(scratch, server);
  } finally {
    server.close();
    await rm(scratch, { recursive: true, force: true, maxRetries: 10 });
  }
}

async function open(scratch, server, use, display = ["--headless"]) {
  const flags = [...display, "--no-sandbox", "--remote-debugging-pipe", `--user-data-dir=${scratch}`];
  const stdio = ["ignore", "ignore", "ignore", "pipe", "pipe"];
  const browser = spawn(process.env.CHROME_PATH ?? "chromium", flags, { stdio, detached: true, timeout: 480_000 });
  const exited = once(browser, "exit");
  try {
    const send = connect(browser);
    await send("Browser.setDownloadBehavior", { behavior: "allow", downloadPath: join(scratch, "downloads") });
    const { targetId } = await send("Target.createTarget", { url: "about:blank" });
    const { sessionId } = await send("Target.attachToTarget", { targetId, flatten: true });
    await send("Page.navigate", { url: `http://127.0.0.1:${server.address().port}/` }, sessionId);
    const command = (method, params) => send(method, params, sessionId);
    return await use((run, argument) => evaluate(command, run, argument), command, send);
  } finally {
    // The browser leads a group of its own, so this also ends the helper that writes its storage.
    process.kill(-browser.pid, "SIGKILL");
    await exited;
  }
}

async function evaluate(command, run, argument) {
  const call = { expression: `(${run})((${pageTools})(), ${JSON.stringify(argument)})`, awaitPromise: true, returnByValue: true };
  const { result, exceptionDetails } = await command("Runtime.evaluate", call);
  if (exceptionDetails) throw new Error(exceptionDetails.exception.description);
  return result.value;
}
