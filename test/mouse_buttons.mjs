#!/usr/bin/env node
// The mouse's middle, Back and Forward buttons, which a page test can't press, and its right
// button, which a page test can't aim.
import assert from "node:assert/strict";
import { withTab } from "./chromium.mjs";

const bits = { left: 1, right: 2, middle: 4, back: 8, forward: 16 };
const shift = 8;
const browsersButtons = ["middle", "back", "forward"];

// From hook 2, the wall is red at this place, and at the next.
const wall = ["#tent", 0.31, 0.22];
const moreWall = ["#tent", 0.31, 0.38];
const model = ["#model", 0.5, 0.5];

class Mouse {
  held = [];
  modifiers = 0;

  constructor(tab) { this.tab = tab; }

  async report(type, button) {
    const buttons = this.held.reduce((sum, it) => sum + bits[it], 0);
    const clickCount = type === "mouseMoved" ? 0 : 1;
    const event = { type, button, buttons, clickCount, modifiers: this.modifiers, ...this.place };
    await this.tab.send("Input.dispatchMouseEvent", event);
  }

  async moveTo(selector, across, down) {
    this.place = await this.tab.place(selector, across, down);
    await this.report("mouseMoved", this.held[0] ?? "none");
  }

  async press(button) {
    this.held.push(button);
    await this.report("mousePressed", button);
  }

  async release(button) {
    this.held = this.held.filter(it => it !== button);
    await this.report("mouseReleased", button);
  }

  async click(button) {
    await this.press(button);
    await this.release(button);
  }
}

async function openOnHookTwo(tab) {
  await tab.openNewGame();
  await tab.click(".hook[aria-label^='Hook 2,']");
}

async function onlyTheLeftButtonCarves(tab, mouse) {
  for (const [button, leadsTo, cubes] of [
    ["middle", "/", "27 cubes"],
    ["forward", "/later", "27 cubes"],
    ["back", "/elsewhere", "27 cubes"],
    ["left", "/", "26 cubes"],
  ]) {
    await openOnHookTwo(tab);
    await tab.visit("/later");
    await tab.run(() => history.back());
    await tab.until(() => !!document.querySelector("#model"));
    await tab.settle();
    await mouse.moveTo("#model");
    await mouse.click(button);
    await tab.until(path => location.pathname === path, leadsTo);
    await tab.visit("/");
    assert.equal(await tab.text("#cubes"), cubes, `after the ${button} button`);
  }
}

async function theWallCarvesWithEitherToolByTheLeftButton(tab, mouse) {
  await openOnHookTwo(tab);
  await tab.click("[aria-label=Tool] > :last-child");
  await mouse.moveTo("#tent", 198 / 640, 140 / 650);
  for (const [button, cubes] of [["right", "27 cubes"], ["left", "26 cubes"]]) {
    await mouse.click(button);
    await tab.settle();
    assert.equal(await tab.text("#cubes"), cubes, `after the ${button} button on the wall`);
  }
}

async function aMiddleDragTurnsTheModel(tab, mouse) {
  const look = () => tab.run(() => ({
    picture: document.querySelector("#model").toDataURL(),
    isAtLantern: document.querySelector(`[aria-label="Lantern's view"]`).disabled,
  }));
  await mouse.moveTo("h1");
  await openOnHookTwo(tab);
  const before = await look();
  const width = await tab.run(() => document.querySelector("#model").getBoundingClientRect().width);
  await mouse.moveTo(...model);
  await mouse.press("middle");
  await mouse.moveTo("#model", 0.5 + 60 / width);
  await mouse.release("middle");

  // A cube that's picked out would change the picture too.
  await mouse.moveTo("h1");
  await tab.settle();
  const after = await look();
  assert.ok(after.picture !== before.picture, "the model has turned");
  assert.deepEqual([before.isAtLantern, after.isAtLantern], [true, false]);
  assert.equal(await tab.text("#cubes"), "27 cubes");
}

// A cube is missing from the middle, so either tool has work there, and so have Undo and Redo.
// Back and Forward have nowhere to go.
async function openInMidGame(tab, mouse, tool) {
  await openOnHookTwo(tab);
  await mouse.moveTo(...model);
  await mouse.click("left");
  await tab.click("[aria-label^='Layer 1, row 1, column 2']");
  await tab.click("[aria-label=Undo]");
  await tab.click(`[aria-label=Tool] > :nth-child(${tool})`);
  await tab.send("Page.resetNavigationHistory");
}

async function savedGames(tab) {
  await tab.settle();
  return tab.run(() => ({ ...localStorage }));
}

async function theyChangeNothingAnywhere(tab, mouse, tool) {
  await openInMidGame(tab, mouse, tool);
  const controls = await tab.run(() => {
    return [...document.querySelectorAll("button:not(.plan > :not(:first-child)), input")]
      .map((control, i) => `[data-nth="${control.dataset.nth = i}"]`);
  });
  assert.ok(controls.length > 20);
  const before = await savedGames(tab);
  for (const place of [wall, model, ...controls.map(it => [it])]) {
    await mouse.moveTo(...place);
    for (mouse.modifiers of [shift, 0]) {
      for (const button of browsersButtons) await mouse.click(button);
    }
    assert.deepEqual(await savedGames(tab), before, `after clicks on ${place} with tool ${tool}`);
  }

  for (const button of browsersButtons) {
    for (const [from, to] of [[wall, moreWall], [model, wall]]) {
      await mouse.moveTo(...from);
      await mouse.press(button);
      await mouse.moveTo(...to);
      await mouse.release(button);
      assert.deepEqual(await savedGames(tab), before, `after a drag from ${from} by ${button}`);
    }
  }
}

// A browser reports two buttons that overlap as one press, which lasts until both are up.
async function theyAddNothingToAClick(tab, mouse, place, button) {
  await openInMidGame(tab, mouse, 1);
  const before = await savedGames(tab);
  await mouse.moveTo(...place);
  await mouse.click(button);
  const clicked = await savedGames(tab);
  assert.notDeepEqual(clicked, before);
  for (const other of browsersButtons) {
    for (const isHeldOn of [false, true]) {
      await tab.click("[aria-label=Undo]");
      await mouse.moveTo(...place);
      for (const it of [button, other]) await mouse.press(it);
      await mouse.release(isHeldOn ? button : other);
      if (isHeldOn && place === wall) await mouse.moveTo(...moreWall);
      await mouse.release(isHeldOn ? other : button);
      assert.deepEqual(await savedGames(tab), clicked, `after ${button} and ${other} on ${place}`);
    }
  }
}

await withTab(async tab => {
  const mouse = new Mouse(tab);
  await theyAddNothingToAClick(tab, mouse, wall, "left");
  for (const button of ["left", "right"]) await theyAddNothingToAClick(tab, mouse, model, button);
  for (const tool of [1, 2]) await theyChangeNothingAnywhere(tab, mouse, tool);
  await onlyTheLeftButtonCarves(tab, mouse);
  await aMiddleDragTurnsTheModel(tab, mouse);
  await theWallCarvesWithEitherToolByTheLeftButton(tab, mouse);
});
