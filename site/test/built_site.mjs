#!/usr/bin/env node
// Opens the built site in Chromium. Page tests fake the worker, so only this runs the real one, and
// only this can refuse it its files, freeze or kill the browser, type on other keyboards, read a
// color, really fill the storage, or catch the board as it glides.
import assert from "node:assert/strict";
import { spawn } from "node:child_process";
import { once } from "node:events";
import { mkdtempSync, readFileSync, rmSync } from "node:fs";
import { createServer } from "node:http";
import { tmpdir } from "node:os";
import { extname, join } from "node:path";
import { setTimeout as sleep } from "node:timers/promises";

const failure = "The setter couldn't be loaded. Check your connection, and then reload the page.";
const warning = "Your changes couldn't be saved on this device.";
const gentleTotals = "17 7 24 6 3 13 3 10 4 11 19 7 14 8 19 13 15 5 19 15 14";
const knottyTotals =
  "29 7 35 19 15 13 17 19 11 16 30 12 21 21 35 28 9 20 16 26 23 29 17 35 16 22 23 45 15 33 12 6 " +
  "16 26 21 21 42 7 8 10 14 12 31 9 6 45 27 29 10 19 35 35 8 29 11 20";
const shift = 8; // The debugging protocol's bit for that key.
const types = {
  ".html": "text/html",
  ".css": "text/css",
  ".js": "text/javascript",
  ".mjs": "text/javascript",
  ".svg": "image/svg+xml",
  ".wasm": "application/wasm",
};

// The site is served from a folder, since it's meant to work in any.
let isRefused = () => false;
const server = createServer((request, response) => {
  const name = request.url.split("?")[0].replace("/puzzles/", "") || "index.html";
  if (isRefused(request)) return request.socket.destroy();
  try {
    const body = readFileSync(join(process.env.SITE, name));
    const type = types[extname(name)] ?? "application/octet-stream";
    response.writeHead(200, { "content-type": type, "cache-control": "no-store" }).end(body);
  } catch {
    response.writeHead(404).end();
  }
}).listen(0, "127.0.0.1").unref();
await once(server, "listening");

const profile = mkdtempSync(join(tmpdir(), "ribbons-"));
const flags = ["--headless", "--remote-debugging-pipe", `--user-data-dir=${profile}`];
if (process.getuid() === 0) flags.push("--no-sandbox"); // Root can't have one.
const waiting = new Map();
let chromium;

function startChromium() {
  chromium = spawn(process.env.CHROME_PATH ?? "chromium", flags, {
    stdio: ["ignore", "ignore", "ignore", "pipe", "pipe"],
    timeout: 300_000,
    detached: true, // Its processes form a group, which can be killed as one.
  });

  // Chromium's debugging protocol is JSON, with a zero byte after each message.
  let unread = "";
  chromium.stdio[4].setEncoding("utf8").on("data", chunk => {
    const messages = (unread + chunk).split("\0");
    unread = messages.pop();
    for (const reply of messages.map(text => JSON.parse(text))) waiting.get(reply.id)?.(reply);
  });
}

async function crashChromium() {
  process.kill(-chromium.pid, "SIGKILL");
  await once(chromium, "exit");
}

// This is all that a page sees of sleep, on a device whose monotonic clock runs on through it.
async function freezeChromium(milliseconds) {
  process.kill(-chromium.pid, "SIGSTOP");
  await sleep(milliseconds);
  process.kill(-chromium.pid, "SIGCONT");
}

async function send(method, params, sessionId) {
  const id = waiting.size + 1;
  chromium.stdio[3].write(JSON.stringify({ id, method, params, sessionId }) + "\0");
  return (await new Promise(resolve => waiting.set(id, resolve))).result;
}

// Runs in the page. For each piece of text in these elements, it gives the fill that it's on and its
// contrast with that. A canvas lays the fills over one another, since some let light through.
function measureContrasts(selector) {
  const pen = new OffscreenCanvas(1, 1).getContext("2d", { willReadFrequently: true });
  function paint(color) {
    pen.fillStyle = color;
    pen.fillRect(0, 0, 1, 1);
    const [red, green, blue] = [...pen.getImageData(0, 0, 1, 1).data]
      .map(it => it / 255)
      .map(it => (it <= 0.04045 ? it / 12.92 : ((it + 0.055) / 1.055) ** 2.4));
    return 0.2126 * red + 0.7152 * green + 0.0722 * blue + 0.05;
  }

  const fillsUnder = it =>
    it ? [...fillsUnder(it.parentElement), getComputedStyle(it).backgroundColor] : ["white"];
  const hasText = it => [...it.childNodes].some(node => node instanceof Text && node.data.trim());
  return [...document.querySelectorAll(selector)].filter(hasText).map(element => {
    const fill = fillsUnder(element).map(paint).at(-1);
    const ink = paint(getComputedStyle(element).color);
    return { text: element.textContent, fill, ratio: Math.max(ink / fill, fill / ink) };
  });
}

async function openTab(level, patch) {
  const url = `http://127.0.0.1:${server.address().port}/puzzles/?level=${level}&patch=${patch}`;
  const { targetId } = await send("Target.createTarget", { url });
  const { sessionId } = await send("Target.attachToTarget", { targetId, flatten: true });
  const run = async expression =>
    (await send("Runtime.evaluate", { expression }, sessionId))?.result.value;

  // The text of these elements once it passes the test, or else as it is after a minute.
  async function read(selector, isSettled) {
    let shown = "";
    for (let tries = 0; tries < 600 && !isSettled(shown); tries++) {
      await sleep(100);
      shown = await run(`[...document.querySelectorAll("${selector}")]
        .map(element => element.textContent).join(" ")`) ?? "";
    }

    return shown;
  }

  async function touch(tile) {
    await read(".total", shown => shown !== "");
    await run(`document.querySelector("#tile-${tile}").dispatchEvent(new MouseEvent("click"))`);
  }

  // `key` is what the keyboard reports, and `code` is the physical key.
  const press = (key, code, modifiers) =>
    send("Input.dispatchKeyEvent", { type: "keyDown", key, code, modifiers }, sessionId);

  async function write(tile, digit) {
    await touch(tile);
    await press(digit);
    assert.equal(await read(`#bead-${tile}`, shown => shown === digit), digit);
  }

  // What a screen reader says is on the selected tile.
  async function selected() {
    return (await run(`document.querySelector(".tile.selected").ariaLabel`)).split(", ")[1];
  }

  // How each circle of a total is painted, in the light look or the dark one.
  async function paints(total, look) {
    const features = [{ name: "prefers-color-scheme", value: look }];
    await send("Emulation.setEmulatedMedia", { features }, sessionId);
    const circles = `document.querySelectorAll("#total-${total} circle")`;
    return JSON.parse(await run(`JSON.stringify([...${circles}]
      .map(circle => getComputedStyle(circle))
      .map(({ fill, stroke, strokeDasharray }) => ({ fill, stroke, strokeDasharray })))`));
  }

  // How the first combination that matches is drawn, and what's drawn over it.
  async function drawing(selector, look) {
    const features = [{ name: "prefers-color-scheme", value: look }];
    await send("Emulation.setEmulatedMedia", { features }, sessionId);
    await sleep(500);
    return JSON.parse(await run(`{
      const chip = document.querySelector(".combination${selector}");
      const [own, over] = [getComputedStyle(chip), getComputedStyle(chip, "::after")];
      JSON.stringify({ ink: own.color, fill: own.backgroundColor, line: over.borderTopStyle });
    }`));
  }

  // How text stands out with forced colors, as in a high-contrast theme that's light or dark.
  async function contrasts(selector, look) {
    const features = [
      { name: "forced-colors", value: "active" },
      { name: "prefers-color-scheme", value: look },
    ];
    await send("Emulation.setEmulatedMedia", { features }, sessionId);
    await sleep(400);
    return JSON.parse(await run(`JSON.stringify((${measureContrasts})("${selector}"))`));
  }

  // The seconds on the clock, once there are more than `least`.
  async function seconds(least = -1) {
    const parse = shown => shown.split(":").reduce((sum, part) => 60 * sum + parseInt(part), 0);
    return parse(await read("[role=timer]", shown => parse(shown) > least));
  }

  // Takes all the room that's left, so that only a write that's no longer than the last succeeds.
  const fillStorage = () => run(`for (let more = 1 << 23, text = ""; more > 0; more >>= 1) {
    try { localStorage.filler = text + "x".repeat(more); text = localStorage.filler } catch {}
  }`);
  const emptyFiller = () => run("delete localStorage.filler");

  const click = selector => run(`document.querySelector("${selector}").click()`);
  const box = async selector =>
    JSON.parse(await run(`JSON.stringify(document.querySelector("${selector}").getBoundingClientRect())`));
  const close = () => send("Target.closeTarget", { targetId });
  return {
    read, touch, press, write, selected, paints, drawing, contrasts, seconds, fillStorage,
    emptyFiller, click, box, close,
  };
}

// The totals, or else the message that the page settles on in their place.
async function open(level, patch) {
  const tab = await openTab(level, patch);
  const shown = await tab.read(".total, .waiting", it => !["", "Laying the tiles…"].includes(it));
  await tab.close();
  return shown;
}

startChromium();
try {
  assert.equal(await open("gentle", 1), gentleTotals);
  assert.equal(await open("knotty", 1), knottyTotals);

  // The page says so if either of the setter's files can't be had, and works once it can.
  for (const refusal of [
    request => request.headers["sec-fetch-dest"] === "worker",
    request => request.url.endsWith(".wasm"),
  ]) {
    isRefused = refusal;
    assert.equal(await open("gentle", 1), failure);
    isRefused = () => false;
    assert.equal(await open("gentle", 1), gentleTotals);
  }

  // Shift makes a note on the number pad, but not on a top row that needs it for digits.
  const typist = await openTab("gentle", 1);
  await typist.touch(0);
  await typist.press("4", "Numpad4", shift);
  assert.equal(await typist.selected(), "notes 4");
  await typist.press("9", "Digit9", shift);
  assert.equal(await typist.selected(), "9");

  // Every way of typing every digit: on a US top row, on a French one, and on the number pad.
  await typist.touch(1);
  for (const [at, digit] of [..."123456789"].entries()) {
    for (const [key, place, modifiers, expected] of [
      [digit, "Digit", 0, digit],
      ["!@#$%^&*("[at], "Digit", shift, `notes ${digit}`],
      [digit, "Digit", shift, digit],
      [`&é"'(-è_ç`[at], "Digit", 0, "empty"],
      [digit, "Numpad", 0, digit],
      [digit, "Numpad", shift, `notes ${digit}`],
    ]) {
      await typist.press(key, place + digit, modifiers);
      assert.equal(await typist.selected(), expected, `${key} on ${place}, with ${modifiers}`);
      await typist.press("Delete", "Delete");
    }
  }

  await typist.close();

  // A total that's out of reach keeps its color inside a red dashed ring. These digits spoil one of
  // each family, among them the green 11, and the topmost circle is the one that shows.
  const painter = await openTab("gentle", 1);
  const spoiled = [3, 7, 9, 15, 18];
  await painter.touch(9);
  const unspoiled = new Map();
  for (const look of ["light", "dark"]) {
    for (const total of spoiled) unspoiled.set(look + total, await painter.paints(total, look));
  }

  for (const [tile, digit] of [[9, "8"], [10, "4"], [34, "9"], [29, "1"], [12, "1"]]) {
    await painter.write(tile, digit);
  }

  for (const [look, red] of [["light", "rgb(210, 31, 14)"], ["dark", "rgb(255, 122, 102)"]]) {
    for (const total of spoiled) {
      const circles = await painter.paints(total, look);
      assert.ok(circles.some(it => it.stroke === red && it.strokeDasharray !== "none"));
      assert.equal(circles.at(-1).fill, unspoiled.get(look + total).at(-1).fill);
    }
  }

  await painter.close();

  // Plain, faded and struck combinations differ in both looks, and by more than their colors.
  const striker = await openTab("knotty", 1);
  await striker.touch(30);
  await striker.press("!", "Digit1", shift);
  await striker.click(".combination");
  for (const look of ["light", "dark"]) {
    const plain = await striker.drawing(":not(.faded, .struck)", look);
    const faded = await striker.drawing(".faded", look);
    const struck = await striker.drawing(".struck", look);
    assert.deepEqual([plain.line, faded.line, struck.line], ["none", "dashed", "solid"]);
    assert.equal(new Set([plain.fill, faded.fill, struck.fill]).size, 3);
    assert.notEqual(faded.ink, plain.ink);
  }

  await striker.close();

  // With forced colors every level's name can be read, and the chosen one has a fill of its own.
  const chooser = await openTab("gentle", 1);
  await chooser.touch(9);
  await chooser.click("[aria-label='New puzzle']");
  for (const look of ["dark", "light"]) {
    for (const chosen of ["Gentle", "Steady", "Tricky", "Knotty"]) {
      await chooser.click(`[aria-label=${chosen}]`);
      const names = await chooser.contrasts(".levels b", look);
      assert.deepEqual(names.filter(it => it.ratio < 4.5), []);
      const { fill } = names.find(it => it.text === chosen);
      const apart = names.filter(it => Math.max(it.fill / fill, fill / it.fill) >= 3);
      assert.equal(apart.length, 3);
    }
  }

  await chooser.close();

  // So can all other text, whatever is pressed, struck, selected or open. The board has its own
  // colors in any theme, and a control that's unavailable is meant to be dim.
  const reader = await openTab("steady", 1);
  const readable = "body :not(svg *, :disabled, :disabled *)";
  await reader.read(".total", shown => shown !== "");
  for (const steps of [
    ["[aria-label='Copy link']"],
    [".tools > :nth-child(5)", ".tools > :nth-child(1)", ".keypad button", ".combination"],
    ["[aria-label='New puzzle']"],
    ["dialog .ghost", "[aria-label='How to play']"],
    ["[role=tab]:nth-of-type(3)"],
    ["dialog .primary", ".panel > footer button"],
  ]) {
    for (const selector of steps) {
      assert.notEqual(await reader.read(selector, shown => shown !== ""), "", selector);
      await reader.click(selector);
    }

    for (const look of ["dark", "light"]) {
      const texts = await reader.contrasts(readable, look);
      assert.ok(texts.length > 10);
      assert.deepEqual(texts.filter(it => it.ratio < 4.5), []);
    }
  }

  await reader.close();

  // A nudge's tile comes into sight even if the zoom was only about to take it out.
  const hurrier = await openTab("knotty", 2);
  await hurrier.touch(0);
  await Promise.all([1, 2].map(() => hurrier.click("[aria-label='Zoom in']")));
  await hurrier.press("n");
  await sleep(2_000);
  const [nudged, stage] = [await hurrier.box(".nudged"), await hurrier.box(".stage")];
  assert.ok(stage.left < nudged.left && nudged.right < stage.right);
  assert.ok(stage.top < nudged.top && nudged.bottom < stage.bottom);
  await hurrier.close();

  // A first move that can't be saved is lost, and the time that was saved before it isn't.
  const student = await openTab("gentle", 3);
  const studied = await student.seconds(7);
  await student.fillStorage();
  await student.write(1, "2");
  assert.equal(await student.read(".advice [role=alert]", shown => shown !== ""), warning);
  await student.close();
  const returner = await openTab("gentle", 3);
  const left = await returner.seconds();
  assert.ok(left >= studied - 5, `${studied} s, and then ${left} s`);
  await returner.touch(1);
  assert.equal(await returner.selected(), "empty");
  await returner.emptyFiller();
  await returner.close();

  // The clock counts none of a sleep, and then runs on.
  const sleeper = await openTab("gentle", 2);
  const awake = await sleeper.seconds(0);
  await freezeChromium(8_000);
  const woken = await sleeper.seconds(awake);
  assert.ok(awake < woken && woken <= awake + 2, `${awake} s, and then ${woken} s`);
  await sleeper.close();

  // Digits outlast a browser that's killed. Chromium writes its plain storage to disk five seconds
  // after the first change, and then not for a minute, so the second digit is the one at risk.
  const before = await openTab("gentle", 1);
  await before.write(8, "2");
  await sleep(7_000);
  await before.write(3, "3");
  await sleep(10_000);
  const spent = await before.seconds();
  await crashChromium();
  startChromium();
  const after = await openTab("gentle", 1);
  assert.equal(await after.read("#bead-3, #bead-8", shown => shown === "3 2"), "3 2");

  // So does the time since the last move, but for five seconds at most.
  const kept = await after.seconds();
  assert.ok(spent >= 15 && kept >= spent - 5, `${spent} s, and then ${kept} s`);
} finally {
  send("Browser.close");
  await once(chromium, "exit");
  server.close();
  rmSync(profile, { recursive: true, force: true, maxRetries: 5 });
}
