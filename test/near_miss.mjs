#!/usr/bin/env node
// A fingertip that just misses a key at the keyboard's edge types its letter, once.
import assert from "node:assert/strict";
import { withChromium } from "./support/chromium.mjs";

await withChromium(async open => {
  const tab = await open("/?evening=1", {}, 390);
  for (const x of [15, -2, -5, -9]) await tab.tap("#key-a", x, 30);
  assert.equal(await tab.text("#order"), "AAAA");
});
