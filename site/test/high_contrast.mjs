#!/usr/bin/env node
// Reads the built site with forced colors, which a page test can't turn on.
import assert from "node:assert/strict";
import { openTab, startChromium, stopChromium } from "./support/chromium.mjs";

startChromium();
try {
  // With forced colors every level's name can be read, and the chosen one has a fill of its own.
  const chooser = await openTab("gentle", 1);
  await chooser.touch(9);
  await chooser.click("[aria-label='New puzzle']");
  for (const look of ["dark", "light"]) {
    for (const chosen of ["Gentle", "Steady", "Tricky", "Knotty"]) {
      await chooser.click(`[aria-label=${chosen}]`);
      const names = await chooser.contrasts(".levels b", look);
      assert.deepEqual(names.filter(it => it.ratio < 4.5), []);
      const { fill } = names.find(it => it.text === chosen);
      const apart = names.filter(it => Math.max(it.fill / fill, fill / it.fill) >= 3);
      assert.equal(apart.length, 3);
    }
  }

  await chooser.close();

  // So can all other text, whatever is pressed, struck, selected or open. The board has its own
  // colors in any theme, and a control that's unavailable is meant to be dim.
  const reader = await openTab("steady", 1);
  const readable = "body :not(svg *, :disabled, :disabled *)";
  await reader.read(".total", shown => shown !== "");
  for (const steps of [
    ["[aria-label='Copy link']"],
    [".tools > :nth-child(5)", ".tools > :nth-child(1)", ".keypad button", ".combination"],
    ["[aria-label='New puzzle']"],
    ["dialog .ghost", "[aria-label='How to play']"],
    ["[role=tab]:nth-of-type(3)"],
    ["dialog .primary", ".panel > footer button"],
  ]) {
    for (const selector of steps) {
      assert.notEqual(await reader.read(selector, shown => shown !== ""), "", selector);
      await reader.click(selector);
    }

    for (const look of ["dark", "light"]) {
      const texts = await reader.contrasts(readable, look);
      assert.ok(texts.length > 10);
      assert.deepEqual(texts.filter(it => it.ratio < 4.5), []);
    }
  }

  await reader.close();
} finally {
  await stopChromium();
}
