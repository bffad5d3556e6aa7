#!/usr/bin/env node
// Opens the built site in Chromium. Page tests fake the worker, so only this runs the real one, and
// only this can refuse it its files, freeze or kill the browser, type on other keyboards, read a
// color, or catch the board as it glides.
import assert from "node:assert/strict";
import { setTimeout as sleep } from "node:timers/promises";
import {
  check, crashAndRestartChromium, freezeChromium, openTab, refuse,
} from "./support/chromium.mjs";

const failure = "The setter couldn't be loaded. Check your connection, and then reload the page.";
const gentleTotals = "17 7 24 6 3 13 3 10 4 11 19 7 14 8 19 13 15 5 19 15 14";
const knottyTotals =
  "29 7 35 19 15 13 17 19 11 16 30 12 21 21 35 28 9 20 16 26 23 29 17 35 16 22 23 45 15 33 12 6 " +
  "16 26 21 21 42 7 8 10 14 12 31 9 6 45 27 29 10 19 35 35 8 29 11 20";
const shift = 8; // The debugging protocol's bit for that key.

// The totals, or else the message that the page settles on in their place.
async function open(level, patch) {
  const tab = await openTab(level, patch);
  const shown = await tab.read(".total, .waiting", it => !["", "Laying the tiles…"].includes(it));
  await tab.close();
  return shown;
}

check("the real worker sets the puzzles that the links name", async () => {
  assert.equal(await open("gentle", 1), gentleTotals);
  assert.equal(await open("knotty", 1), knottyTotals);
});

for (const [file, refusal] of [
  ["worker", request => request.headers["sec-fetch-dest"] === "worker"],
  ["Wasm", request => request.url.endsWith(".wasm")],
]) {
  check(`the page says so if the setter's ${file} won't load, and works once it does`, async () => {
    refuse(refusal);
    assert.equal(await open("gentle", 1), failure);
    refuse(() => false);
    assert.equal(await open("gentle", 1), gentleTotals);
  });
}

check("Shift makes a note on the number pad, but not on a top row that needs it", async () => {
  const tab = await openTab("gentle", 1);
  await tab.touch(0);
  await tab.press("4", "Numpad4", shift);
  assert.equal(await tab.selected(), "notes 4");
  await tab.press("9", "Digit9", shift);
  assert.equal(await tab.selected(), "9");
});

check("every digit can be typed on a US top row, a French one and the number pad", async () => {
  const tab = await openTab("gentle", 1);
  await tab.touch(1);
  for (const [at, digit] of [..."123456789"].entries()) {
    for (const [key, place, modifiers, expected] of [
      [digit, "Digit", 0, digit],
      ["!@#$%^&*("[at], "Digit", shift, `notes ${digit}`],
      [digit, "Digit", shift, digit],
      [`&é"'(-è_ç`[at], "Digit", 0, "empty"],
      [digit, "Numpad", 0, digit],
      [digit, "Numpad", shift, `notes ${digit}`],
    ]) {
      await tab.press(key, place + digit, modifiers);
      assert.equal(await tab.selected(), expected, `${key} on ${place}, with ${modifiers}`);
      await tab.press("Delete", "Delete");
    }
  }
});

// Runs in the page. It gives how each circle of a total is painted. The last is the one that shows.
function measureTotal(total) {
  return [...document.querySelectorAll(`#total-${total} circle`)]
    .map(circle => getComputedStyle(circle))
    .map(({ fill, stroke, strokeDasharray }) => ({ fill, stroke, strokeDasharray }));
}

check("a total that's out of reach keeps its color inside a red dashed ring", async () => {
  const tab = await openTab("gentle", 1);
  const spoiled = [3, 7, 9, 15, 18];
  await tab.touch(9);
  const unspoiled = new Map();
  for (const look of ["light", "dark"]) {
    await tab.setTheme(look);
    for (const total of spoiled) unspoiled.set(look + total, await tab.run(measureTotal, total));
  }

  // These digits spoil one total of each family, among them the green 11.
  for (const [tile, digit] of [[9, "8"], [10, "4"], [34, "9"], [29, "1"], [12, "1"]]) {
    await tab.write(tile, digit);
  }

  for (const [look, red] of [["light", "rgb(210, 31, 14)"], ["dark", "rgb(255, 122, 102)"]]) {
    await tab.setTheme(look);
    for (const total of spoiled) {
      const circles = await tab.run(measureTotal, total);
      const hasRing = circles.some(it => it.stroke === red && it.strokeDasharray !== "none");
      assert.ok(hasRing, `total ${total} has no ring in the ${look} look`);
      assert.equal(circles.at(-1).fill, unspoiled.get(look + total).at(-1).fill);
    }
  }
});

// Runs in the page. It gives how the first combination that matches is drawn, and what's over it.
function measureCombination(selector) {
  const chip = document.querySelector(`.combination${selector}`);
  const [own, over] = [getComputedStyle(chip), getComputedStyle(chip, "::after")];
  return { ink: own.color, fill: own.backgroundColor, line: over.borderTopStyle };
}

check("plain, faded and struck combinations differ, and by more than their colors", async () => {
  const tab = await openTab("knotty", 1);
  await tab.touch(30);
  await tab.press("!", "Digit1", shift);
  await tab.click(".combination");
  for (const look of ["light", "dark"]) {
    await tab.setTheme(look);
    const plain = await tab.run(measureCombination, ":not(.faded, .struck)");
    const faded = await tab.run(measureCombination, ".faded");
    const struck = await tab.run(measureCombination, ".struck");
    assert.deepEqual([plain.line, faded.line, struck.line], ["none", "dashed", "solid"]);
    assert.equal(new Set([plain.fill, faded.fill, struck.fill]).size, 3);
    assert.notEqual(faded.ink, plain.ink);
  }
});

// Runs in the page.
const measureBox = selector => document.querySelector(selector).getBoundingClientRect().toJSON();

check("a nudge's tile comes into sight even if the zoom was about to take it out", async () => {
  const tab = await openTab("knotty", 2);
  await tab.touch(0);
  await Promise.all([1, 2].map(() => tab.click("[aria-label='Zoom in']")));
  await tab.press("n");
  await sleep(2_000);
  const nudged = await tab.run(measureBox, ".nudged");
  const stage = await tab.run(measureBox, ".stage");
  assert.ok(stage.left < nudged.left && nudged.right < stage.right, "it's off to one side");
  assert.ok(stage.top < nudged.top && nudged.bottom < stage.bottom, "it's above or below");
});

check("the clock counts none of a sleep, and then runs on", async () => {
  const tab = await openTab("gentle", 2);
  const awake = await tab.seconds(0);
  await freezeChromium(8_000);
  const woken = await tab.seconds(awake);
  assert.ok(awake < woken && woken <= awake + 2, `${awake} s, and then ${woken} s`);
});

// Chromium writes its plain storage to disk five seconds after the first change, and then not for a
// minute, so the second digit is the one at risk.
check("a browser that's killed loses no digit, and five seconds at most", async () => {
  const before = await openTab("gentle", 1);
  await before.write(8, "2");
  await sleep(7_000);
  await before.write(3, "3");
  await sleep(10_000);
  const spent = await before.seconds();
  await crashAndRestartChromium();
  const after = await openTab("gentle", 1);
  assert.equal(await after.read("#bead-3, #bead-8", shown => shown === "3 2"), "3 2");
  const kept = await after.seconds();
  assert.ok(spent >= 15 && kept >= spent - 5, `${spent} s, and then ${kept} s`);
});
