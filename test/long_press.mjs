#!/usr/bin/env node
// A phone takes a finger that stays down for a long press. That gives the button the focus and asks
// for its menu, and no click follows. A page test's fingers always click.
import assert from "node:assert/strict";
import { withTab } from "./chromium.mjs";

const hook = number => `.hook[aria-label^='Hook ${number},']`;

// Chromium follows a phone's rules only for a finger that it makes out of the mouse.
async function finger(tab, type, { x, y }) {
  const event = { type, x: Math.round(x), y: Math.round(y), button: "left", clickCount: 1 };
  await tab.send("Input.emulateTouchFromMouseEvent", event);
}

const summary = tab => tab.run(() => ({
  lantern: document.querySelector(".hook[aria-pressed=true]")?.textContent,
  shadows: document.querySelectorAll(".hook.seen").length,
  pickedOut: document.querySelectorAll(".picked-out").length,
}));

// Returns what the page shows just before the finger is lifted, and then afterward.
async function pressLong(tab, number, slide) {
  await tab.run(() => {
    window.heard = new Set();
    for (const type of ["contextmenu", "pointerup", "pointercancel"]) {
      addEventListener(type, () => heard.add(type), true);
    }
  });
  const start = await tab.place(hook(number));
  const end = { ...start, x: start.x + slide };
  await finger(tab, "mousePressed", start);
  await tab.until(() => heard.has("contextmenu"));
  await tab.settle();
  const during = await summary(tab);
  if (slide) await finger(tab, "mouseMoved", end);
  await finger(tab, "mouseReleased", end);
  await tab.until(() => heard.has("pointerup") || heard.has("pointercancel"));
  await tab.settle();
  return [during, await summary(tab)];
}

const untouched = { shadows: 0, pickedOut: 0 };
const onHookOne = { lantern: "1", shadows: 1, pickedOut: 0 };
const onHookThree = { lantern: "3", shadows: 1, pickedOut: 0 };

const cases = [
  // On a forecast it's a rest, whose cubes are picked out until it ends.
  { hasForecast: true, slide: 0, expected: [{ ...onHookOne, pickedOut: 2 }, onHookOne] },
  { hasForecast: true, slide: -60, expected: [{ ...onHookOne, pickedOut: 2 }, onHookOne] },
  // A hook without one takes the touch when it's lifted, unless it has slid off.
  { hasForecast: false, slide: 0, expected: [untouched, onHookThree] },
  { hasForecast: false, slide: -60, expected: [untouched, untouched] },
];

// Each case has its own browser, since a touch that follows a slide only stops the scrolling.
for (const { hasForecast, slide, expected } of cases) {
  await withTab(async tab => {
    await tab.send("Emulation.setDeviceMetricsOverride", {
      width: 390, height: 800, deviceScaleFactor: 1, mobile: true,
    });
    await tab.openNewGame();
    if (hasForecast) await tab.click(hook(1));
    await tab.send("Emulation.setEmitTouchEventsForMouse", {
      enabled: true, configuration: "mobile",
    });
    assert.deepEqual(await pressLong(tab, 3, slide), expected);
  });
}
