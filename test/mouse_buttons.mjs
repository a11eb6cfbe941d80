#!/usr/bin/env node
// The mouse's middle, Back and Forward buttons, which a page test can't press.
import assert from "node:assert/strict";
import { withTab } from "./chromium.mjs";

const bits = { left: 1, right: 2, middle: 4, back: 8, forward: 16 };

class Mouse {
  held = [];

  constructor(tab) { this.tab = tab; }

  async report(type, button) {
    const buttons = this.held.reduce((sum, it) => sum + bits[it], 0);
    const clickCount = type === "mouseMoved" ? 0 : 1;
    const event = { type, button, buttons, clickCount, ...this.place };
    await this.tab.send("Input.dispatchMouseEvent", event);
  }

  async moveTo(selector, across, down) {
    this.place = await this.tab.place(selector, across, down);
    await this.report("mouseMoved", this.held[0] ?? "none");
  }

  async press(button) {
    this.held.push(button);
    await this.report("mousePressed", button);
  }

  async release(button) {
    this.held = this.held.filter(it => it !== button);
    await this.report("mouseReleased", button);
  }

  async click(button) {
    await this.press(button);
    await this.release(button);
  }
}

async function openOnHookTwo(tab) {
  await tab.openNewGame();
  await tab.click(".hook[aria-label^='Hook 2,']");
}

async function backAndForwardLeaveTheModelAlone(tab, mouse) {
  for (const [button, leadsTo, cubes] of [
    ["middle", "/", "27 cubes"],
    ["forward", "/later", "27 cubes"],
    ["back", "/elsewhere", "27 cubes"],
    ["left", "/", "26 cubes"],
  ]) {
    await openOnHookTwo(tab);
    await tab.visit("/later");
    await tab.run(() => history.back());
    await tab.until(() => !!document.querySelector("#model"));
    await tab.settle();
    await mouse.moveTo("#model");
    await mouse.click(button);
    await tab.until(path => location.pathname === path, leadsTo);
    await tab.visit("/");
    assert.equal(await tab.text("#cubes"), cubes, `after the ${button} button`);
  }
}

await withTab(async tab => {
  await backAndForwardLeaveTheModelAlone(tab, new Mouse(tab));
});
