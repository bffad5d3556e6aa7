// Serves the built site, and drives it in Chromium.
import assert from "node:assert/strict";
import { spawn } from "node:child_process";
import { once } from "node:events";
import { mkdtempSync, readFileSync, rmSync } from "node:fs";
import { createServer } from "node:http";
import { tmpdir } from "node:os";
import { extname, join } from "node:path";
import { setTimeout as sleep } from "node:timers/promises";

const types = {
  ".html": "text/html",
  ".css": "text/css",
  ".js": "text/javascript",
  ".mjs": "text/javascript",
  ".svg": "image/svg+xml",
  ".wasm": "application/wasm",
};

// The site is served from a folder, since it's meant to work in any.
let isRefused = () => false;
export const refuse = test => { isRefused = test; };
const server = createServer((request, response) => {
  const name = request.url.split("?")[0].replace("/puzzles/", "") || "index.html";
  if (isRefused(request)) return request.socket.destroy();
  try {
    const body = readFileSync(join(process.env.SITE, name));
    const type = types[extname(name)] ?? "application/octet-stream";
    response.writeHead(200, { "content-type": type, "cache-control": "no-store" }).end(body);
  } catch {
    response.writeHead(404).end();
  }
}).listen(0, "127.0.0.1").unref();
await once(server, "listening");

const profile = mkdtempSync(join(tmpdir(), "ribbons-"));
const flags = ["--headless", "--remote-debugging-pipe", `--user-data-dir=${profile}`];
if (process.getuid() === 0) flags.push("--no-sandbox"); // Root can't have one.
const waiting = new Map();
let chromium;

export function startChromium() {
  chromium = spawn(process.env.CHROME_PATH ?? "chromium", flags, {
    stdio: ["ignore", "ignore", "ignore", "pipe", "pipe"],
    timeout: 300_000,
    detached: true, // Its processes form a group, which can be killed as one.
  });

  // Chromium's debugging protocol is JSON, with a zero byte after each message.
  let unread = "";
  chromium.stdio[4].setEncoding("utf8").on("data", chunk => {
    const messages = (unread + chunk).split("\0");
    unread = messages.pop();
    for (const reply of messages.map(text => JSON.parse(text))) waiting.get(reply.id)?.(reply);
  });
}

export async function stopChromium() {
  send("Browser.close");
  await once(chromium, "exit");
  server.close();
  rmSync(profile, { recursive: true, force: true, maxRetries: 5 });
}

export async function crashChromium() {
  process.kill(-chromium.pid, "SIGKILL");
  await once(chromium, "exit");
}

// This is all that a page sees of sleep, on a device whose monotonic clock runs on through it.
export async function freezeChromium(milliseconds) {
  process.kill(-chromium.pid, "SIGSTOP");
  await sleep(milliseconds);
  process.kill(-chromium.pid, "SIGCONT");
}

async function send(method, params, sessionId) {
  const id = waiting.size + 1;
  chromium.stdio[3].write(JSON.stringify({ id, method, params, sessionId }) + "\0");
  return (await new Promise(resolve => waiting.set(id, resolve))).result;
}

// Runs in the page. For each piece of text in these elements, it gives the fill that it's on and its
// contrast with that. A canvas lays the fills over one another, since some let light through.
function measureContrasts(selector) {
  const pen = new OffscreenCanvas(1, 1).getContext("2d", { willReadFrequently: true });
  function paint(color) {
    pen.fillStyle = color;
    pen.fillRect(0, 0, 1, 1);
    const [red, green, blue] = [...pen.getImageData(0, 0, 1, 1).data]
      .map(it => it / 255)
      .map(it => (it <= 0.04045 ? it / 12.92 : ((it + 0.055) / 1.055) ** 2.4));
    return 0.2126 * red + 0.7152 * green + 0.0722 * blue + 0.05;
  }

  const fillsUnder = it =>
    it ? [...fillsUnder(it.parentElement), getComputedStyle(it).backgroundColor] : ["white"];
  const hasText = it => [...it.childNodes].some(node => node instanceof Text && node.data.trim());
  return [...document.querySelectorAll(selector)].filter(hasText).map(element => {
    const fill = fillsUnder(element).map(paint).at(-1);
    const ink = paint(getComputedStyle(element).color);
    return { text: element.textContent, fill, ratio: Math.max(ink / fill, fill / ink) };
  });
}

export async function openTab(level, patch) {
  const url = `http://127.0.0.1:${server.address().port}/puzzles/?level=${level}&patch=${patch}`;
  const { targetId } = await send("Target.createTarget", { url });
  const { sessionId } = await send("Target.attachToTarget", { targetId, flatten: true });
  const run = async expression =>
    (await send("Runtime.evaluate", { expression }, sessionId))?.result.value;

  // The text of these elements once it passes the test, or else as it is after a minute.
  async function read(selector, isSettled) {
    let shown = "";
    for (let tries = 0; tries < 600 && !isSettled(shown); tries++) {
      await sleep(100);
      shown = await run(`[...document.querySelectorAll("${selector}")]
        .map(element => element.textContent).join(" ")`) ?? "";
    }

    return shown;
  }

  async function touch(tile) {
    await read(".total", shown => shown !== "");
    await run(`document.querySelector("#tile-${tile}").dispatchEvent(new MouseEvent("click"))`);
  }

  // `key` is what the keyboard reports, and `code` is the physical key.
  const press = (key, code, modifiers) =>
    send("Input.dispatchKeyEvent", { type: "keyDown", key, code, modifiers }, sessionId);

  async function write(tile, digit) {
    await touch(tile);
    await press(digit);
    assert.equal(await read(`#bead-${tile}`, shown => shown === digit), digit);
  }

  // What a screen reader says is on the selected tile.
  async function selected() {
    return (await run(`document.querySelector(".tile.selected").ariaLabel`)).split(", ")[1];
  }

  // How each circle of a total is painted, in the light look or the dark one.
  async function paints(total, look) {
    const features = [{ name: "prefers-color-scheme", value: look }];
    await send("Emulation.setEmulatedMedia", { features }, sessionId);
    const circles = `document.querySelectorAll("#total-${total} circle")`;
    return JSON.parse(await run(`JSON.stringify([...${circles}]
      .map(circle => getComputedStyle(circle))
      .map(({ fill, stroke, strokeDasharray }) => ({ fill, stroke, strokeDasharray })))`));
  }

  // How the first combination that matches is drawn, and what's drawn over it.
  async function drawing(selector, look) {
    const features = [{ name: "prefers-color-scheme", value: look }];
    await send("Emulation.setEmulatedMedia", { features }, sessionId);
    await sleep(500);
    return JSON.parse(await run(`{
      const chip = document.querySelector(".combination${selector}");
      const [own, over] = [getComputedStyle(chip), getComputedStyle(chip, "::after")];
      JSON.stringify({ ink: own.color, fill: own.backgroundColor, line: over.borderTopStyle });
    }`));
  }

  // How text stands out with forced colors, as in a high-contrast theme that's light or dark.
  async function contrasts(selector, look) {
    const features = [
      { name: "forced-colors", value: "active" },
      { name: "prefers-color-scheme", value: look },
    ];
    await send("Emulation.setEmulatedMedia", { features }, sessionId);
    await sleep(400);
    return JSON.parse(await run(`JSON.stringify((${measureContrasts})("${selector}"))`));
  }

  // The seconds on the clock, once there are more than `least`.
  async function seconds(least = -1) {
    const parse = shown => shown.split(":").reduce((sum, part) => 60 * sum + parseInt(part), 0);
    return parse(await read("[role=timer]", shown => parse(shown) > least));
  }

  // Takes all the room that's left, so that only a write that's no longer than the last succeeds.
  const fillStorage = () => run(`for (let more = 1 << 23, text = ""; more > 0; more >>= 1) {
    try { localStorage.filler = text + "x".repeat(more); text = localStorage.filler } catch {}
  }`);

  const click = selector => run(`document.querySelector("${selector}").click()`);
  const box = async selector => JSON.parse(
    await run(`JSON.stringify(document.querySelector("${selector}").getBoundingClientRect())`));
  const close = () => send("Target.closeTarget", { targetId });
  return {
    read, touch, press, write, selected, paints, drawing, contrasts, seconds, fillStorage, click,
    box, close,
  };
}
