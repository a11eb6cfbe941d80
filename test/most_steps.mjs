#!/usr/bin/env node
// Takes one more step than Undo keeps. A page test would take minutes over so many clicks.
import assert from "node:assert/strict";
import { withTab } from "./chromium.mjs";

// Returns how many of the clicks were made before the button was disabled.
async function clickUpTo(tab, times, selector) {
  for (let clicks = 0; clicks < times; clicks++) {
    const wasDisabled = await tab.run(async selector => {
      const button = document.querySelector(selector);
      const { disabled } = button;
      button.click();
      await new Promise(done => setTimeout(done));
      return disabled;
    }, selector);
    if (wasDisabled) return clicks;
  }
  return times;
}

await withTab(async tab => {
  await tab.openNewGame();
  await tab.click(".hook[aria-label^='Hook 1,']");
  await clickUpTo(tab, 1000, "[aria-label^='Layer 1, row 1, column 1']");
  assert.equal(await clickUpTo(tab, 1001, "[aria-label=Undo]"), 1000);
  assert.equal(await tab.text("#cubes"), "27 cubes");
  assert.equal(await tab.text(".hook[aria-pressed=true]"), "1");
});
