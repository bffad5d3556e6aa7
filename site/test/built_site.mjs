#!/usr/bin/env node
// Opens the built site in Chromium. Page tests fake the worker, so only this runs the real one, and
// only this can refuse it its files, freeze or kill the browser, type on other keyboards, read a
// color, or catch the board as it glides.
import assert from "node:assert/strict";
import { setTimeout as sleep } from "node:timers/promises";
import {
  crashChromium, freezeChromium, openTab, refuse, startChromium, stopChromium,
} from "./support/chromium.mjs";

const failure = "The setter couldn't be loaded. Check your connection, and then reload the page.";
const gentleTotals = "17 7 24 6 3 13 3 10 4 11 19 7 14 8 19 13 15 5 19 15 14";
const knottyTotals =
  "29 7 35 19 15 13 17 19 11 16 30 12 21 21 35 28 9 20 16 26 23 29 17 35 16 22 23 45 15 33 12 6 " +
  "16 26 21 21 42 7 8 10 14 12 31 9 6 45 27 29 10 19 35 35 8 29 11 20";
const shift = 8; // The debugging protocol's bit for that key.

// The totals, or else the message that the page settles on in their place.
async function open(level, patch) {
  const tab = await openTab(level, patch);
  const shown = await tab.read(".total, .waiting", it => !["", "Laying the tiles…"].includes(it));
  await tab.close();
  return shown;
}

startChromium();
try {
  assert.equal(await open("gentle", 1), gentleTotals);
  assert.equal(await open("knotty", 1), knottyTotals);

  // The page says so if either of the setter's files can't be had, and works once it can.
  for (const refusal of [
    request => request.headers["sec-fetch-dest"] === "worker",
    request => request.url.endsWith(".wasm"),
  ]) {
    refuse(refusal);
    assert.equal(await open("gentle", 1), failure);
    refuse(() => false);
    assert.equal(await open("gentle", 1), gentleTotals);
  }

  // Shift makes a note on the number pad, but not on a top row that needs it for digits.
  const typist = await openTab("gentle", 1);
  await typist.touch(0);
  await typist.press("4", "Numpad4", shift);
  assert.equal(await typist.selected(), "notes 4");
  await typist.press("9", "Digit9", shift);
  assert.equal(await typist.selected(), "9");

  // Every way of typing every digit: on a US top row, on a French one, and on the number pad.
  await typist.touch(1);
  for (const [at, digit] of [..."123456789"].entries()) {
    for (const [key, place, modifiers, expected] of [
      [digit, "Digit", 0, digit],
      ["!@#$%^&*("[at], "Digit", shift, `notes ${digit}`],
      [digit, "Digit", shift, digit],
      [`&é"'(-è_ç`[at], "Digit", 0, "empty"],
      [digit, "Numpad", 0, digit],
      [digit, "Numpad", shift, `notes ${digit}`],
    ]) {
      await typist.press(key, place + digit, modifiers);
      assert.equal(await typist.selected(), expected, `${key} on ${place}, with ${modifiers}`);
      await typist.press("Delete", "Delete");
    }
  }

  await typist.close();

  // A total that's out of reach keeps its color inside a red dashed ring. These digits spoil one of
  // each family, among them the green 11, and the topmost circle is the one that shows.
  const painter = await openTab("gentle", 1);
  const spoiled = [3, 7, 9, 15, 18];
  await painter.touch(9);
  const unspoiled = new Map();
  for (const look of ["light", "dark"]) {
    for (const total of spoiled) unspoiled.set(look + total, await painter.paints(total, look));
  }

  for (const [tile, digit] of [[9, "8"], [10, "4"], [34, "9"], [29, "1"], [12, "1"]]) {
    await painter.write(tile, digit);
  }

  for (const [look, red] of [["light", "rgb(210, 31, 14)"], ["dark", "rgb(255, 122, 102)"]]) {
    for (const total of spoiled) {
      const circles = await painter.paints(total, look);
      assert.ok(circles.some(it => it.stroke === red && it.strokeDasharray !== "none"));
      assert.equal(circles.at(-1).fill, unspoiled.get(look + total).at(-1).fill);
    }
  }

  await painter.close();

  // Plain, faded and struck combinations differ in both looks, and by more than their colors.
  const striker = await openTab("knotty", 1);
  await striker.touch(30);
  await striker.press("!", "Digit1", shift);
  await striker.click(".combination");
  for (const look of ["light", "dark"]) {
    const plain = await striker.drawing(":not(.faded, .struck)", look);
    const faded = await striker.drawing(".faded", look);
    const struck = await striker.drawing(".struck", look);
    assert.deepEqual([plain.line, faded.line, struck.line], ["none", "dashed", "solid"]);
    assert.equal(new Set([plain.fill, faded.fill, struck.fill]).size, 3);
    assert.notEqual(faded.ink, plain.ink);
  }

  await striker.close();

  // A nudge's tile comes into sight even if the zoom was only about to take it out.
  const hurrier = await openTab("knotty", 2);
  await hurrier.touch(0);
  await Promise.all([1, 2].map(() => hurrier.click("[aria-label='Zoom in']")));
  await hurrier.press("n");
  await sleep(2_000);
  const [nudged, stage] = [await hurrier.box(".nudged"), await hurrier.box(".stage")];
  assert.ok(stage.left < nudged.left && nudged.right < stage.right);
  assert.ok(stage.top < nudged.top && nudged.bottom < stage.bottom);
  await hurrier.close();

  // The clock counts none of a sleep, and then runs on.
  const sleeper = await openTab("gentle", 2);
  const awake = await sleeper.seconds(0);
  await freezeChromium(8_000);
  const woken = await sleeper.seconds(awake);
  assert.ok(awake < woken && woken <= awake + 2, `${awake} s, and then ${woken} s`);
  await sleeper.close();

  // Digits outlast a browser that's killed. Chromium writes its plain storage to disk five seconds
  // after the first change, and then not for a minute, so the second digit is the one at risk.
  const before = await openTab("gentle", 1);
  await before.write(8, "2");
  await sleep(7_000);
  await before.write(3, "3");
  await sleep(10_000);
  const spent = await before.seconds();
  await crashChromium();
  startChromium();
  const after = await openTab("gentle", 1);
  assert.equal(await after.read("#bead-3, #bead-8", shown => shown === "3 2"), "3 2");

  // So does the time since the last move, but for five seconds at most.
  const kept = await after.seconds();
  assert.ok(spent >= 15 && kept >= spent - 5, `${spent} s, and then ${kept} s`);
} finally {
  await stopChromium();
}
