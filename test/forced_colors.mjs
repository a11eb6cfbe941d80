#!/usr/bin/env node
// Measures the controls in pictures of the page with forced colors, as in Windows' contrast themes.
import assert from "node:assert/strict";
import { withTab } from "./chromium.mjs";

const leastContrast = 3;

async function screenshot(tab) {
  await tab.settle();
  return (await tab.send("Page.captureScreenshot")).data;
}

// A picture of the page while it has one more rule of style.
async function screenshotWith(tab, rule) {
  await tab.run(it => {
    document.head.appendChild(document.createElement("style")).textContent = it;
  }, rule);
  const picture = await screenshot(tab);
  await tab.run(() => document.head.lastChild.remove());
  return picture;
}

// The contrast between two pictures of the page, at each element that matches and can be seen.
// It's that of the tenth strongest pixel, so that a speck doesn't count.
function contrasts(tab, selector, ...pictures) {
  return tab.run(async (selector, pictures) => {
    const pens = await Promise.all(pictures.map(async picture => {
      const file = Uint8Array.from(atob(picture), it => it.charCodeAt());
      const image = await createImageBitmap(new Blob([file]));
      const pen = new OffscreenCanvas(image.width, image.height).getContext("2d");
      pen.drawImage(image, 0, 0);
      return pen;
    }));
    const linear = byte => byte <= 10 ? byte / 3294.6 : ((byte / 255 + 0.055) / 1.055) ** 2.4;
    const luminance = (bytes, at) =>
      0.2126 * linear(bytes[at]) + 0.7152 * linear(bytes[at + 1]) + 0.0722 * linear(bytes[at + 2]);

    const elements = [...document.querySelectorAll(selector)].filter(it => it.checkVisibility());
    return elements.map(element => {
      const { x, y, width, height } = element.getBoundingClientRect();
      const [a, b] = pens.map(pen => pen.getImageData(x, y, width, height).data);
      const ratios = Array.from({ length: a.length / 4 }, (_, i) => {
        const [one, other] = [a, b].map(bytes => luminance(bytes, i * 4) + 0.05);
        return Math.max(one / other, other / one);
      });
      const control = element.closest("button, label, summary");
      return [control.ariaLabel ?? control.textContent, ratios.sort((p, q) => q - p)[9]];
    });
  }, selector, pictures);
}

const faults = [];

function judge(what, measured) {
  assert.ok(measured.length > 0, `${what}: there's nothing to measure`);
  for (const [name, ratio] of measured) {
    if (!(ratio >= leastContrast)) faults.push(`${what}: ${name} has ${ratio.toFixed(2)} to 1`);
  }
}

async function headerIconsShow(tab, theme) {
  const icons = ".extras button svg";
  const pictures = [];
  for (const sound of ["on", "off"]) {
    pictures.push(await screenshot(tab));
    const behind = await screenshotWith(tab, `${icons} { visibility: hidden }`);
    judge(`${theme}, Sound ${sound}`, await contrasts(tab, icons, pictures.at(-1), behind));
    await tab.click("[aria-label=Sound]");
  }
  judge(`${theme}, on against off`, await contrasts(tab, "[aria-label=Sound]", ...pictures));
}

const controls = ":is(button, input, summary)";

// Turns every control that's on to off, and the other way round, for its looks alone.
function flipAll() {
  for (const it of document.querySelectorAll("[aria-pressed]")) {
    it.ariaPressed = it.ariaPressed !== "true";
  }
  for (const it of document.querySelectorAll("input")) it.checked = !it.checked;
}

// Forced colors override a transparent color, so words need an element of their own to be hidden.
function wrapWords() {
  for (const element of document.querySelectorAll("button, button *, summary")) {
    const words = [...element.childNodes].filter(it => it instanceof Text && it.data.trim());
    for (const node of words) {
      element.insertBefore(document.createElement("x-words"), node).append(node);
    }
  }
}

function unwrapWords() {
  for (const it of document.querySelectorAll("x-words")) it.replaceWith(it.firstChild);
}

async function everyControlShows(tab, scene, within = "") {
  const shown = await screenshot(tab);
  const compare = async (what, selector, picture) => {
    judge(`${scene}, ${what}`, await contrasts(tab, `${within} ${selector}`, shown, picture));
  };

  await compare("whole", controls, await screenshotWith(tab, `${controls} { visibility: hidden }`));
  await tab.run(wrapWords);
  await compare("words", "x-words", await screenshotWith(tab, "x-words { visibility: hidden }"));
  await tab.run(unwrapWords);
  if (within) return;
  await compare("symbol", "button svg", await screenshotWith(tab, "svg { visibility: hidden }"));
  await tab.run(flipAll);
  await compare("on against off", ":is([aria-pressed], input)", await screenshot(tab));
  await tab.run(flipAll);
}

async function setHovered(tab, isHovered) {
  for (const domain of ["DOM", "CSS"]) await tab.send(`${domain}.enable`);
  const { root } = await tab.send("DOM.getDocument");
  const query = { nodeId: root.nodeId, selector: controls };
  const forcedPseudoClasses = isHovered ? ["hover"] : [];
  for (const nodeId of (await tab.send("DOM.querySelectorAll", query)).nodeIds) {
    await tab.send("CSS.forcePseudoState", { nodeId, forcedPseudoClasses });
  }
}

async function playThrough(tab, theme) {
  await everyControlShows(tab, `${theme}, at the start`);

  // That leaves squares of all three marks, both in the model and out of it.
  for (const number of [3, 7]) await tab.click(`.hook[aria-label^='Hook ${number},']`);
  for (const mark of ["ruled_out", "sure", "in_doubt"]) {
    await tab.click(`.plan button:has([data-mark=${mark}])`);
  }
  await everyControlShows(tab, `${theme}, with clues`);
  await setHovered(tab, true);
  await everyControlShows(tab, `${theme}, hovered`);
  await setHovered(tab, false);
  for (const it of ["[role=switch]", "[aria-label=Sound]", "[aria-label=Tool] > :last-child"]) {
    await tab.click(it);
  }
  await everyControlShows(tab, `${theme}, switched over`);

  await tab.click("[aria-label='How to play']");
  await tab.run(() => document.querySelector("dialog .primary").scrollIntoView());
  await everyControlShows(tab, `${theme}, How to play`, "dialog");
  for (const it of ["dialog .primary", ".actions .ghost"]) await tab.click(it);
  await everyControlShows(tab, `${theme}, Give up`, "dialog");
  await tab.click("dialog .primary");
  await tab.until(() => !!document.querySelector(".ending"));
  await everyControlShows(tab, `${theme}, at the end`);
}

await withTab(async tab => {
  for (const theme of ["light", "dark"]) {
    await tab.openNewGame({ "forced-colors": "active", "prefers-color-scheme": theme });
    await headerIconsShow(tab, theme);
    await playThrough(tab, theme);
  }
});

assert.equal(faults.length, 0, faults.join("\n"));
