#!/usr/bin/env node
// Really fills the browser's storage. A page test's refuses every write, and not just a longer one.
import assert from "node:assert/strict";
import { openTab, startChromium, stopChromium } from "./support/chromium.mjs";

const warning = "Your changes couldn't be saved on this device.";

startChromium();
try {
  // A first move that can't be saved is lost, and the time that was saved before it isn't.
  const student = await openTab("gentle", 3);
  const studied = await student.seconds(7);
  await student.fillStorage();
  await student.write(1, "2");
  assert.equal(await student.read(".advice [role=alert]", shown => shown !== ""), warning);
  await student.close();
  const returner = await openTab("gentle", 3);
  const left = await returner.seconds();
  assert.ok(left >= studied - 5, `${studied} s, and then ${left} s`);
  await returner.touch(1);
  assert.equal(await returner.selected(), "empty");
} finally {
  await stopChromium();
}
