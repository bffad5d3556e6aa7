// Serves the built site, and drives it in Chromium.
import assert from "node:assert/strict";
import { spawn } from "node:child_process";
import { once } from "node:events";
import { mkdtempSync, readFileSync, rmSync } from "node:fs";
import { createServer } from "node:http";
import { tmpdir } from "node:os";
import { extname, join } from "node:path";
import { test } from "node:test";
import { setTimeout as sleep } from "node:timers/promises";

const types = {
  ".html": "text/html",
  ".css": "text/css",
  ".js": "text/javascript",
  ".mjs": "text/javascript",
  ".svg": "image/svg+xml",
  ".wasm": "application/wasm",
};

// The site is served from a folder, since it's meant to work in any.
let isRefused = () => false;
export const refuse = which => { isRefused = which; };
const server = createServer((request, response) => {
  const name = request.url.split("?")[0].replace("/puzzles/", "") || "index.html";
  if (isRefused(request)) return request.socket.destroy();
  try {
    const body = readFileSync(join(process.env.SITE, name));
    const type = types[extname(name)] ?? "application/octet-stream";
    response.writeHead(200, { "content-type": type, "cache-control": "no-store" }).end(body);
  } catch {
    response.writeHead(404).end();
  }
}).listen(0, "127.0.0.1").unref();
await once(server, "listening");

const waiting = new Map();
let profile, chromium;

// Checks one rule, which a failure names. Each has a browser of its own, with nothing saved.
export function check(rule, steps) {
  test(rule, async () => {
    profile = mkdtempSync(join(tmpdir(), "ribbons-"));
    refuse(() => false);
    startChromium();
    try {
      await steps();
    } finally {
      send("Browser.close");
      await once(chromium, "exit");
      rmSync(profile, { recursive: true, force: true, maxRetries: 5 });
    }
  });
}

function startChromium() {
  const flags = ["--headless", "--remote-debugging-pipe", `--user-data-dir=${profile}`];
  if (process.getuid() === 0) flags.push("--no-sandbox"); // Root can't have one.
  chromium = spawn(process.env.CHROME_PATH ?? "chromium", flags, {
    stdio: ["ignore", "ignore", "ignore", "pipe", "pipe"],
    timeout: 300_000,
    detached: true, // Its processes form a group, which can be killed as one.
  });

  // Chromium's debugging protocol is JSON, with a zero byte after each message.
  let unread = "";
  chromium.stdio[4].setEncoding("utf8").on("data", chunk => {
    const messages = (unread + chunk).split("\0");
    unread = messages.pop();
    for (const reply of messages.map(text => JSON.parse(text))) waiting.get(reply.id)?.(reply);
  });
}

export async function crashAndRestartChromium() {
  process.kill(-chromium.pid, "SIGKILL");
  await once(chromium, "exit");
  startChromium();
}

// This is all that a page sees of sleep, on a device whose monotonic clock runs on through it.
export async function freezeChromium(milliseconds) {
  process.kill(-chromium.pid, "SIGSTOP");
  await sleep(milliseconds);
  process.kill(-chromium.pid, "SIGCONT");
}

async function send(method, params, sessionId) {
  const id = waiting.size + 1;
  chromium.stdio[3].write(JSON.stringify({ id, method, params, sessionId }) + "\0");
  return (await new Promise(resolve => waiting.set(id, resolve))).result;
}

// Opens a puzzle, and returns the ways to drive its tab.
export async function openTab(level, patch) {
  const url = `http://127.0.0.1:${server.address().port}/puzzles/?level=${level}&patch=${patch}`;
  const { targetId } = await send("Target.createTarget", { url });
  const { sessionId } = await send("Target.attachToTarget", { targetId, flatten: true });

  // Calls a function in the page, where it sees only its arguments. They and its result go as JSON.
  async function run(inPage, ...values) {
    const expression = `(${inPage})(...${JSON.stringify(values)})`;
    const reply = await send("Runtime.evaluate", { expression, returnByValue: true }, sessionId);
    return reply?.result.value;
  }

  // The text of these elements once it passes the test, or else as it is after a minute.
  async function read(selector, isSettled = shown => shown !== "") {
    const texts = it => [...document.querySelectorAll(it)].map(one => one.textContent).join(" ");
    let shown = "";
    for (let tries = 0; tries < 600 && !isSettled(shown); tries++) {
      await sleep(100);
      shown = await run(texts, selector) ?? "";
    }

    return shown;
  }

  const click = selector => run(it => document.querySelector(it).click(), selector);

  async function touch(tile) {
    await read(".total");
    await run(
      number => document.querySelector(`#tile-${number}`).dispatchEvent(new MouseEvent("click")),
      tile,
    );
  }

  // `key` is what the keyboard reports, and `code` is the physical key.
  const press = (key, code, modifiers) =>
    send("Input.dispatchKeyEvent", { type: "keyDown", key, code, modifiers }, sessionId);

  async function write(tile, digit) {
    await touch(tile);
    await press(digit);
    assert.equal(await read(`#bead-${tile}`, shown => shown === digit), digit);
  }

  // What a screen reader says is on the selected tile.
  async function selected() {
    return (await run(() => document.querySelector(".tile.selected").ariaLabel)).split(", ")[1];
  }

  // The seconds on the clock, once there are more than `least`.
  async function seconds(least = -1) {
    const parse = shown => shown.split(":").reduce((sum, part) => 60 * sum + parseInt(part), 0);
    return parse(await read("[role=timer]", shown => parse(shown) > least));
  }

  // The look is "light" or "dark", and forced colors make that a high-contrast theme. It waits for
  // the colors to fade in, and for those of any step before it.
  async function setTheme(look, { forcesColors = false } = {}) {
    const features = [{ name: "prefers-color-scheme", value: look }];
    if (forcesColors) features.push({ name: "forced-colors", value: "active" });
    await send("Emulation.setEmulatedMedia", { features }, sessionId);
    await sleep(500);
  }

  const close = () => send("Target.closeTarget", { targetId });
  return { run, read, click, touch, press, write, selected, seconds, setTheme, close };
}
