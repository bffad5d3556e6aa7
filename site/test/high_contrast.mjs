#!/usr/bin/env node
// Reads the built site with forced colors, which a page test can't turn on.
import assert from "node:assert/strict";
import { check, openTab } from "./support/chromium.mjs";

// Runs in the page. For each piece of text in these elements, it gives the fill that it's on and
// its contrast with that. A canvas lays the fills over one another, since some let light through.
function measureContrasts(selector) {
  const pen = new OffscreenCanvas(1, 1).getContext("2d", { willReadFrequently: true });
  function paint(color) {
    pen.fillStyle = color;
    pen.fillRect(0, 0, 1, 1);
    const [red, green, blue] = [...pen.getImageData(0, 0, 1, 1).data]
      .map(it => it / 255)
      .map(it => (it <= 0.04045 ? it / 12.92 : ((it + 0.055) / 1.055) ** 2.4));
    return 0.2126 * red + 0.7152 * green + 0.0722 * blue + 0.05;
  }

  const fillsUnder = it =>
    it ? [...fillsUnder(it.parentElement), getComputedStyle(it).backgroundColor] : ["white"];
  const hasText = it => [...it.childNodes].some(node => node instanceof Text && node.data.trim());
  return [...document.querySelectorAll(selector)].filter(hasText).map(element => {
    const fill = fillsUnder(element).map(paint).at(-1);
    const ink = paint(getComputedStyle(element).color);
    return { text: element.textContent, fill, ratio: Math.max(ink / fill, fill / ink) };
  });
}

check("every level's name can be read, and the chosen one has a fill of its own", async () => {
  const tab = await openTab("gentle", 1);
  await tab.touch(9);
  await tab.click("[aria-label='New puzzle']");
  for (const look of ["dark", "light"]) {
    for (const chosen of ["Gentle", "Steady", "Tricky", "Knotty"]) {
      await tab.click(`[aria-label=${chosen}]`);
      await tab.setTheme(look, { forcesColors: true });
      const names = await tab.run(measureContrasts, ".levels b");
      assert.deepEqual(names.filter(it => it.ratio < 4.5), []);
      const { fill } = names.find(it => it.text === chosen);
      const apart = names.filter(it => Math.max(it.fill / fill, fill / it.fill) >= 3);
      assert.equal(apart.length, 3);
    }
  }
});

// The board has its own colors in any theme, and a control that's unavailable is meant to be dim.
check("all other text can be read, whatever is pressed, struck, selected or open", async () => {
  const tab = await openTab("steady", 1);
  const readable = "body :not(svg *, :disabled, :disabled *)";
  await tab.read(".total");
  for (const steps of [
    ["[aria-label='Copy link']"],
    [".tools > :nth-child(5)", ".tools > :nth-child(1)", ".keypad button", ".combination"],
    ["[aria-label='New puzzle']"],
    ["dialog .ghost", "[aria-label='How to play']"],
    ["[role=tab]:nth-of-type(3)"],
    ["dialog .primary", ".panel > footer button"],
  ]) {
    for (const selector of steps) {
      assert.notEqual(await tab.read(selector), "", selector);
      await tab.click(selector);
    }

    for (const look of ["dark", "light"]) {
      await tab.setTheme(look, { forcesColors: true });
      const texts = await tab.run(measureContrasts, readable);
      assert.ok(texts.length > 10);
      assert.deepEqual(texts.filter(it => it.ratio < 4.5), []);
    }
  }
});
