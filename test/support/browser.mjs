// Serves the built site, and drives a headless Chromium over its debugging pipe.
import { spawn } from "node:child_process";
import { once } from "node:events";
import { mkdtempSync, readFileSync, rmSync, writeFileSync } from "node:fs";
import { createServer } from "node:http";
import { tmpdir } from "node:os";
import { extname, join } from "node:path";

const types = { ".html": "text/html", ".js": "text/javascript", ".css": "text/css" };

function serve(request, response) {
  const path = new URL(request.url, "http://site").pathname;
  const file = join(process.env.SITE, path === "/" ? "index.html" : path);
  try {
    const body = readFileSync(file);
    response.writeHead(200, { "content-type": types[extname(file)] ?? "text/plain" }).end(body);
  } catch {
    response.writeHead(404).end();
  }
}

// Returns a function that sends one command, and waits for its answer.
function connect(chromium) {
  const waiting = new Map();
  let unread = "";
  let lastId = 0;
  chromium.stdio[4].setEncoding("utf8").on("data", text => {
    const messages = (unread + text).split("\0");
    unread = messages.pop();
    for (const message of messages.map(it => JSON.parse(it))) waiting.get(message.id)?.(message);
  });

  return (method, params = {}, sessionId) => new Promise((resolve, reject) => {
    waiting.set(++lastId, ({ result, error }) => error ? reject(new Error(error.message)) : resolve(result));
    chromium.stdio[3].write(JSON.stringify({ id: lastId, method, params, sessionId }) + "\0");
  });
}

async function openPage(command, address) {
  const { targetId } = await command("Target.createTarget", { url: "about:blank" });
  const { sessionId } = await command("Target.attachToTarget", { targetId, flatten: true });
  const send = (method, params) => command(method, params, sessionId);
  const evaluate = async expression =>
    (await send("Runtime.evaluate", { expression, awaitPromise: true, returnByValue: true })).result.value;
  const waitFor = async selector => {
    while (!await evaluate(`!!document.querySelector(${JSON.stringify(selector)})`)) {
      await new Promise(resolve => setTimeout(resolve, 20));
    }
  };

  // Loads the page afresh, with these values in its storage.
  const visit = async saved => {
    await send("Page.navigate", { url: address });
    await waitFor(".app");
    for (const [key, value] of Object.entries(saved)) {
      await evaluate(`localStorage.setItem("${key}", ${JSON.stringify(JSON.stringify(value))})`);
    }
    await evaluate("document.body.replaceChildren()");
    await send("Page.navigate", { url: address });
    await waitFor(".app");
  };
  const click = label =>
    evaluate(`[...document.querySelectorAll("button")]
      .find(it => (it.ariaLabel ?? it.textContent) === ${JSON.stringify(label)}).click()`);

  // Runs a statement in the page, and returns how many milliseconds it took to show the result.
  const time = statement => evaluate(`new Promise(resolve => {
    const began = performance.now();
    ${statement};
    requestAnimationFrame(() => setTimeout(() => resolve(Math.round(performance.now() - began))));
  })`);

  // The up arrow widens the selected word by a quarter dot.
  const timeWidening = () =>
    time(`document.querySelector("#width").dispatchEvent(new KeyboardEvent("keydown", { key: "ArrowUp", bubbles: true }))`);

  return { send, evaluate, waitFor, visit, click, time, timeWidening };
}

export async function withPage(work) {
  const profile = mkdtempSync(join(tmpdir(), "planner-"));
  const flags = ["--headless", "--no-sandbox", "--remote-debugging-pipe", `--user-data-dir=${profile}`];
  const chromium = spawn(process.env.CHROME_PATH ?? "chromium", flags, {
    stdio: ["ignore", "ignore", "ignore", "pipe", "pipe"],
  });
  const server = createServer(serve).listen(0, "127.0.0.1");
  const deadline = setTimeout(() => { console.error("Out of time."); chromium.kill(); process.exit(1); }, 180_000);

  try {
    await Promise.all([once(chromium, "spawn"), once(server, "listening")]);
    const command = connect(chromium);
    const closed = once(chromium, "close");
    try {
      await work(await openPage(command, `http://127.0.0.1:${server.address().port}/`));
    } finally {
      command("Browser.close");
      await closed;
    }
  } catch (error) {
    if (error.code !== "ENOENT" || !error.syscall?.startsWith("spawn")) throw error;
    writeFileSync(process.env.SKIP_FILE, "Chromium isn't installed.");
  } finally {
    clearTimeout(deadline);
    server.close();
    rmSync(profile, { recursive: true, force: true, maxRetries: 5 });
  }
}
