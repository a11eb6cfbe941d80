#!/usr/bin/env node
// Measures the controls in pictures of the page with forced colors, as in Windows' contrast themes.
import assert from "node:assert/strict";
import { withTab } from "./chromium.mjs";

const leastContrast = 3;

async function screenshot(tab) {
  await tab.settle();
  return (await tab.send("Page.captureScreenshot")).data;
}

// A picture of the page while it has one more rule of style.
async function screenshotWith(tab, rule) {
  await tab.run(it => {
    document.head.appendChild(document.createElement("style")).textContent = it;
  }, rule);
  const picture = await screenshot(tab);
  await tab.run(() => document.head.lastChild.remove());
  return picture;
}

// The contrast between two pictures of the page, at each element that matches and can be seen.
// It's that of the tenth strongest pixel, so that a speck doesn't count.
function contrasts(tab, selector, ...pictures) {
  return tab.run(async (selector, pictures) => {
    const pens = await Promise.all(pictures.map(async picture => {
      const image = await createImageBitmap(new Blob([Uint8Array.from(atob(picture), it => it.charCodeAt())]));
      const pen = new OffscreenCanvas(image.width, image.height).getContext("2d");
      pen.drawImage(image, 0, 0);
      return pen;
    }));
    const linear = byte => byte <= 10 ? byte / 3294.6 : ((byte / 255 + 0.055) / 1.055) ** 2.4;
    const luminance = (bytes, at) =>
      0.2126 * linear(bytes[at]) + 0.7152 * linear(bytes[at + 1]) + 0.0722 * linear(bytes[at + 2]);

    return [...document.querySelectorAll(selector)].filter(it => it.checkVisibility()).map(element => {
      const { x, y, width, height } = element.getBoundingClientRect();
      const [a, b] = pens.map(pen => pen.getImageData(x, y, width, height).data);
      const ratios = Array.from({ length: a.length / 4 }, (_, i) => {
        const [one, other] = [a, b].map(bytes => luminance(bytes, i * 4) + 0.05);
        return Math.max(one / other, other / one);
      });
      const control = element.closest("button, label, summary");
      return [control.ariaLabel ?? control.textContent, ratios.sort((p, q) => q - p)[9]];
    });
  }, selector, pictures);
}

const faults = [];

function judge(what, measured) {
  assert.ok(measured.length > 0, `${what}: there's nothing to measure`);
  for (const [name, ratio] of measured) {
    if (!(ratio >= leastContrast)) faults.push(`${what}: ${name} has ${ratio.toFixed(2)} to 1`);
  }
}

async function headerIconsShow(tab, theme) {
  const icons = ".extras button svg";
  const pictures = [];
  for (const sound of ["on", "off"]) {
    pictures.push(await screenshot(tab));
    const behind = await screenshotWith(tab, `${icons} { visibility: hidden }`);
    judge(`${theme}, Sound ${sound}`, await contrasts(tab, icons, pictures.at(-1), behind));
    await tab.click("[aria-label=Sound]");
  }
  judge(`${theme}, on against off`, await contrasts(tab, "[aria-label=Sound]", ...pictures));
}

await withTab(async tab => {
  for (const theme of ["light", "dark"]) {
    await tab.openNewGame({ "forced-colors": "active", "prefers-color-scheme": theme });
    await headerIconsShow(tab, theme);
  }
});

assert.deepEqual(faults, []);
