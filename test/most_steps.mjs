#!/usr/bin/env node
// Takes one more step than Undo keeps. A page test would take minutes over so many clicks.
import assert from "node:assert/strict";
import { withTab } from "./chromium.mjs";

// Returns how many of the clicks were made before the button was disabled.
async function clickUpTo(tab, times, selector) {
  let made = 0;

  // They go a hundred at a time, since it's slow to show a frame for each.
  for (let left = times; left > 0; left -= 100) {
    made += await tab.run(async (selector, most) => {
      const button = document.querySelector(selector);
      let clicks = 0;
      for (; clicks < most && !button.disabled; clicks++) await button.click();
      return clicks;
    }, selector, Math.min(left, 100));
    await tab.settle();
  }
  return made;
}

await withTab(async tab => {
  await tab.openNewGame();
  await tab.click(".hook[aria-label^='Hook 1,']");
  await clickUpTo(tab, 1000, "[aria-label^='Layer 1, row 1, column 1']");
  assert.equal(await clickUpTo(tab, 1001, "[aria-label=Undo]"), 1000);
  assert.equal(await tab.text("#cubes"), "27 cubes");
  assert.equal(await tab.text(".hook[aria-pressed=true]"), "1");
});
