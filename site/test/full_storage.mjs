#!/usr/bin/env node
// Really fills the browser's storage. A page test's refuses every write, and not just a longer one.
import assert from "node:assert/strict";
import { check, openTab } from "./support/chromium.mjs";

const warning = "Your changes couldn't be saved on this device.";

// Runs in the page. It takes all the room that's left, so that only a write that's no longer than
// the last succeeds.
function fillStorage() {
  for (let more = 1 << 23, text = ""; more > 0; more >>= 1) {
    try {
      localStorage.filler = text + "x".repeat(more);
      text = localStorage.filler;
    } catch {}
  }
}

check("a first move that can't be saved is lost, and the time saved before it isn't", async () => {
  const before = await openTab("gentle", 3);
  const spent = await before.seconds(7);
  await before.run(fillStorage);
  await before.write(1, "2");
  assert.equal(await before.read(".advice [role=alert]"), warning);
  await before.close();
  const after = await openTab("gentle", 3);
  const kept = await after.seconds();
  assert.ok(kept >= spent - 5, `${spent} s, and then ${kept} s`);
  await after.touch(1);
  assert.equal(await after.selected(), "empty");
});
