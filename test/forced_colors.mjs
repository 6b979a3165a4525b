#!/usr/bin/env node
// Looks at the pixels of the built site in high-contrast mode, which a page test can't turn on.
import assert from "node:assert/strict";
import { withTab } from "./chromium.mjs";

const newReign = { edition: 3, seed: 7, moves: [] };

// Takes a picture of the window, and gives a function for a pixel's luminance.
async function photograph({ send, run }) {
  const { data } = await send("Page.captureScreenshot", { optimizeForSpeed: true });
  const [width, encoded] = await run(async (png) => {
    const picture = await createImageBitmap(new Blob([Uint8Array.from(atob(png), (it) => it.charCodeAt(0))]));
    const pen = new OffscreenCanvas(picture.width, picture.height).getContext("2d");
    pen.drawImage(picture, 0, 0);
    const reader = new FileReader();
    reader.readAsDataURL(new Blob([pen.getImageData(0, 0, picture.width, picture.height).data]));
    await new Promise((resolve) => (reader.onload = resolve));
    return [picture.width, reader.result.split(",")[1]];
  }, data);

  const pixels = Buffer.from(encoded, "base64");
  return (x, y) => {
    const at = (Math.floor(y) * width + Math.floor(x)) * 4;
    return [0.2126, 0.7152, 0.0722].reduce((sum, weight, i) => sum + weight * (pixels[at + i] / 255) ** 2.2, 0);
  };
}

// WCAG asks for a contrast of 3 to 1 in a control or a chart.
const standsOut = (a, b) => (Math.max(a, b) + 0.05) / (Math.min(a, b) + 0.05) >= 3;

const boxesOf = (tab, selector) =>
  tab.run((it) => [...document.querySelectorAll(it)].map((found) => found.getBoundingClientRect().toJSON()), selector);

const click = (tab, selector) => tab.run(async (it) => {
  document.querySelector(it).click();
  for (const _ of [1, 2]) await new Promise(requestAnimationFrame);
}, selector);

async function checkMint(tab, theme) {
  await tab.open(newReign);
  await click(tab, ".segmented button:nth-child(2)");
  const luminance = await photograph(tab);
  const isInked = (x, y) => standsOut(luminance(x, y), luminance(5, 300));

  // "Kindly" takes a notch off every feature but the eyes.
  const notches = [[3, 4], [2, 2], [3, 4], [3, 4], [3, 4]];
  const sliders = await boxesOf(tab, ".track input");
  assert.equal(sliders.length, 5);
  for (const [place, box] of sliders.entries()) {
    const [knob, mark] = notches[place].map((notch) => box.x + 9 + ((box.width - 18) * notch) / 20);
    const middle = box.y + box.height / 2, name = `${theme}: slider ${place + 1}`;
    assert(isInked(box.x + 4, middle) && isInked(box.right - 4, middle), `${name} has no track`);
    assert(!isInked(box.right - 20, middle - 6), `${name} has a track as thick as its knob`);
    assert(isInked(knob, middle - 6) && isInked(knob, middle + 6), `${name} has no knob`);
    assert(isInked(mark, box.bottom + 2), `${name} has no mark of the truth`);
    assert(!isInked(mark - 4, box.bottom - 3) && !isInked(mark + 4, box.bottom - 3), `${name} has a mark with no point`);
  }

  const bars = await boxesOf(tab, ".bar");
  assert.equal(bars.length, 31);
  for (const [place, box] of bars.entries()) {
    const year = 1501 + place, low = box.bottom - 8;
    assert([0, 1].some((inset) => isInked(box.x + inset, low)), `${theme}: ${year} has no bar`);
    assert.equal(isInked(box.x + box.width / 2, low), year <= 1510, `${theme}: only the years that pass are solid, but see ${year}`);
  }
}

// Anything that has no words or drawing in it is there only to be seen, so hiding it has to show.
async function checkShapes(tab, theme) {
  const shapes = await tab.run(() => [...document.querySelectorAll(".page *")]
    .filter((it) => it instanceof HTMLElement && it.checkVisibility() && !it.firstElementChild && !it.textContent.trim())
    .map((it) => {
      it.dataset.shape = "";
      return { name: it.outerHTML, box: it.getBoundingClientRect().toJSON() };
    })
    .filter(({ box }) => box.width > 0 && box.height > 0));
  if (shapes.length === 0) return 0;

  const setVisibility = (value) =>
    tab.run((to) => document.querySelectorAll("[data-shape]").forEach((it) => (it.style.visibility = to)), value);
  const shown = await photograph(tab);
  await setVisibility("hidden");
  const hidden = await photograph(tab);
  await setVisibility("");
  for (const { name, box } of shapes) {
    let shows = false;
    for (let x = box.x; x < box.right; x++) {
      for (let y = box.y; y < box.bottom; y++) shows ||= standsOut(shown(x, y), hidden(x, y));
    }

    assert(shows, `${theme}: nothing shows of ${name}`);
  }

  return shapes.length;
}

async function checkWholeReign(tab, theme) {
  await tab.open(newReign);
  let checked = 0;
  while (true) {
    checked += await checkShapes(tab, theme);
    if ((await boxesOf(tab, ".ending")).length > 0) break;
    await click(tab, "main .primary, .destination:nth-of-type(2), .candidate:first-of-type");
  }

  assert(checked >= 6 * 5, "the sliders at least should have been found");
}

await withTab(async (tab) => {
  await tab.send("Emulation.setDeviceMetricsOverride", { width: 1280, height: 1000, deviceScaleFactor: 1, mobile: false });
  for (const theme of ["light", "dark"]) {
    const media = { "forced-colors": "active", "prefers-color-scheme": theme, "prefers-reduced-motion": "reduce" };
    await tab.send("Emulation.setEmulatedMedia", { features: Object.entries(media).map(([name, value]) => ({ name, value })) });
    await checkWholeReign(tab, theme);
    await checkMint(tab, theme);
  }
});
