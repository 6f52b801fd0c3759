#!/usr/bin/env node
// Looks at the page's pixels with forced colors, in the light theme and in the dark one.
import { withChromium } from "./support/chromium.mjs";

// WCAG's least contrasts, for a shape and for text.
const plain = 3, readable = 4.5;

function luminance(color) {
  const [r, g, b] = color.map(c => c / 255).map(c => c <= 0.04045 ? c / 12.92 : ((c + 0.055) / 1.055) ** 2.4);
  return 0.2126 * r + 0.7152 * g + 0.0722 * b;
}

function contrast(one, other) {
  const [dim, bright] = [luminance(one), luminance(other)].sort((a, b) => a - b);
  return (bright + 0.05) / (dim + 0.05);
}

// The color that a thing mostly is, which a small mark doesn't change.
const face = pixels => pixels.toSorted((a, b) => luminance(a) - luminance(b))[pixels.length >> 1];

// How much of a thing stands out from a color.
const share = (pixels, color, least) => pixels.filter(it => contrast(it, color) >= least).length / pixels.length;

function expect(what, isSo) {
  if (isSo) return;
  console.error(`not so: ${what}`);
  process.exitCode = 1;
}

async function expectFacesApart(tab, what, these, those) {
  const [some, others] = [(await tab.pixels(these)).map(face), (await tab.pixels(those)).map(face)];
  const areApart = some.every(one => others.every(other => contrast(one, other) >= plain));
  expect(`${what} stand out by their faces`, some.length > 0 && others.length > 0 && areApart);
}

async function expectReadable(tab, what, selector) {
  const texts = await tab.pixels(selector);
  expect(`${what} can be read`, texts.length > 0 && texts.every(it => share(it, face(it), readable) > 0.01));
}

async function expectFlames(tab, theme, candles) {
  for (const [place, paper] of (await tab.pixels(".ticket")).map(face).entries()) {
    const flames = await tab.pixels(`#ticket-${place + 1} .patience i`);
    const burning = flames.filter(it => share(it, paper, plain) > 0.3).length;
    expect(`${theme}: ticket ${place + 1} shows ${candles[place]} flames`, burning === candles[place]);
  }
}

async function lookAtClub(tab, theme) {
  await tab.screenshot(`forced-${theme}-club`);
  await expectFacesApart(tab, `${theme}: lit keys`, ".key.is-lit .cap", ".key:not(.is-lit) .cap");
  await expectFlames(tab, theme, [3, 4, 5]);
  await tab.click("#evening");
  await tab.screenshot(`forced-${theme}-week`);
  await expectReadable(tab, `${theme}: the week's names`, ".nights strong");
}

await withChromium(async open => {
  for (const theme of ["light", "dark"]) {
    const tab = await open("/?club=1", { "forced-colors": "active", "prefers-color-scheme": theme });
    await lookAtClub(tab, theme);
    await tab.close();
  }
});
