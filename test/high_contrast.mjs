#!/usr/bin/env node
// Looks at the page's pixels with forced colors, in the light theme and in the dark one.
import { withChromium } from "./support/chromium.mjs";

// WCAG's least contrasts, for a shape and for text.
const plain = 3, readable = 4.5;

// A pixel is just its luminance here, so a difference in hue alone counts for nothing.
const contrast = (one, other) => (Math.max(one, other) + 0.05) / (Math.min(one, other) + 0.05);

// The color that a thing mostly is, which a small mark doesn't change.
const face = pixels => pixels.toSorted()[pixels.length >> 1];

// How much of a thing stands out from a color.
const share = (pixels, color, least) => pixels.filter(it => contrast(it, color) >= least).length / pixels.length;

// The theme and the width that are being looked at.
let scene;

function expect(what, isSo) {
  if (isSo) return;
  console.error(`${scene}: not so that ${what}`);
  process.exitCode = 1;
}

async function expectFacesApart(tab, what, these, those) {
  const [some, others] = [(await tab.pixels(these)).map(face), (await tab.pixels(those)).map(face)];
  const areApart = some.every(one => others.every(other => contrast(one, other) >= plain));
  expect(`${what} stand out by their faces`, some.length > 0 && others.length > 0 && areApart);
}

async function expectReadable(tab, what, selector) {
  const texts = await tab.pixels(selector);
  expect(`${what} can be read`, texts.length > 0 && texts.every(it => share(it, face(it), readable) > 0.01));
}

// Counts the marks that are filled in, and not just outlined, against what they're drawn on.
async function expectFilled(tab, count, holder, marks, least) {
  const ground = face((await tab.pixels(holder))[0]);
  const filled = (await tab.pixels(`${holder} ${marks}`)).filter(it => share(it, ground, plain) > least);
  expect(`${holder} shows ${count} of its ${marks} filled, not ${filled.length}`, filled.length === count);
}

async function expectPlainKitchen(tab, candles) {
  await expectFacesApart(tab, "lit keys", ".key.is-lit .cap", ".key:not(.is-lit) .cap");
  await expectFacesApart(tab, "tickets in hand", ".ticket[aria-pressed=true]", ".ticket[aria-pressed=false]");
  await expectReadable(tab, "the keys", ".cap");
  await expectReadable(tab, "the tickets", ".ticket :is(.top span, strong, .prospects, .clue)");
  for (const [place, candle] of candles.entries()) {
    await expectFilled(tab, candle, `#ticket-${place + 1}`, ".patience i", 0.35);
  }
}

async function expectPlainLetters(tab, place, letters) {
  await expectFacesApart(tab, `lit letters in ${place}`, `${place} ${letters}:not(.is-dark)`, `${place} .is-dark`);
  await expectReadable(tab, `the letters in ${place}`, `${place} ${letters}`);
}

// Beginning a move plainly marks each key that's offered, and no other but the one that's picked.
async function expectOffered(tab, keys) {
  const before = await tab.pixels(".key");
  await tab.type(keys);
  const after = await tab.pixels(".key");
  const kinds = await tab.classes(".key");
  const wrong = kinds.filter((kind, key) => {
    const marked = after[key].filter((it, i) => contrast(it, before[key][i]) >= readable);
    const isMarked = marked.length > after[key].length * 0.05;
    return !kind.includes("is-picked") && isMarked !== kind.includes("is-offered");
  });
  expect(`just the offered keys are marked after ${JSON.stringify(keys)}`, wrong.length === 0);
  await expectFacesApart(tab, "lit keys in a move", ".key.is-lit .cap", ".key:not(.is-lit) .cap");
}

async function lookAtClub(tab) {
  await expectPlainKitchen(tab, [3, 4, 5]);
  await expectPlainLetters(tab, "#bookings", ".usual span");
  await tab.type("pear\n");

  // Table 1 has a regular now, and table 2 gets a hint. Each is looked at in hand, and out of it.
  await tab.click("[aria-label='Help from the chef'] button");
  for (const table of [1, 2, 3]) {
    await tab.click(`#ticket-${table}`);
    await expectPlainKitchen(tab, [5, 3, 4]);
    await expectPlainLetters(tab, "#ticket-1", ".usual span");
  }

  await tab.type("chili");
  await expectPlainLetters(tab, "#order", ".letter");
  await tab.screenshot(`${scene}-club`);
  await tab.click("#evening");
  await expectReadable(tab, "the week's list", ".nights :is(strong, small)");
}

async function lookAtMoves(tab) {
  await expectOffered(tab, " ");
  await tab.type(" ");
  await expectOffered(tab, " t");
  await tab.screenshot(`${scene}-holding`);
  await tab.type("l");
  await expectFilled(tab, 1, ".generator", ".lamps i", 0.6);
  await expectOffered(tab, "lemon\n");
  await tab.screenshot(`${scene}-lighting`);
}

async function lookAtStars(tab) {
  await tab.type("pear\npea\ntart\ntea\ncarp\ncapon\n");
  await expectFilled(tab, 2, ".award", "svg", 0.33);
  await tab.screenshot(`${scene}-bill`);
  await tab.click("#evening");
  await expectFilled(tab, 2, "#night-monday", "svg", 0.33);
  await tab.screenshot(`${scene}-week`);
  await tab.click("#night-tuesday");
  await tab.click("#evening");
  await expectFilled(tab, 2, "#night-monday", "svg", 0.33);
  await expectFilled(tab, 0, "#night-tuesday", "svg", 0.33);
  await expectReadable(tab, "the week's list", ".nights :is(strong, small)");
}

const looks = [["/?club=1", lookAtClub], ["/?evening=1", lookAtMoves], ["/?evening=1", lookAtStars]];

await withChromium(async open => {
  for (const theme of ["light", "dark"]) {
    for (const width of [1280, 390]) {
      scene = `forced-${theme}-${width}`;
      for (const [address, look] of looks) {
        const tab = await open(address, { "forced-colors": "active", "prefers-color-scheme": theme }, width);
        await look(tab);
        await tab.close();
      }
    }
  }
});
