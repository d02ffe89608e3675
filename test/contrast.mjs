#!/usr/bin/env node
// Checks the page in light and dark high-contrast themes, by the pixels that Chromium draws.
import { withChromium } from "./support/chromium.mjs";

const leastContrast = 4.5;

function expect(isRight, complaint) {
  if (isRight) return;
  console.error(complaint);
  process.exitCode = 1;
}

// This runs in the page. What's behind a letter is the commonest color in its box, and its ink is
// the color there that differs most from that.
async function findFaintLetters(screenshot, selector, leastContrast) {
  const picture = await createImageBitmap(new Blob([Uint8Array.from(atob(screenshot), (c) => c.charCodeAt(0))]));
  const canvas = new OffscreenCanvas(picture.width, picture.height).getContext("2d", { willReadFrequently: true });
  canvas.drawImage(picture, 0, 0);
  const linear = (byte) => (byte <= 10 ? byte / 3294.6 : ((byte / 255 + 0.055) / 1.055) ** 2.4);

  function contrastIn({ x, y, width, height }) {
    const { data } = canvas.getImageData(...[x, y, width, height].map((length) => length * devicePixelRatio));
    const counts = new Map();
    for (let i = 0; i < data.length; i += 4) {
      const light = 0.2126 * linear(data[i]) + 0.7152 * linear(data[i + 1]) + 0.0722 * linear(data[i + 2]) + 0.05;
      counts.set(light, (counts.get(light) ?? 0) + 1);
    }

    const lights = [...counts.keys()].sort((a, b) => counts.get(b) - counts.get(a));
    return Math.max(...lights.map((light) => Math.max(light / lights[0], lights[0] / light)));
  }

  const letters = [...document.querySelectorAll(selector)];
  if (letters.length === 0) throw new Error(`nothing matches ${selector}`);
  return letters
    .filter((letter) => contrastIn(letter.getBoundingClientRect()) < leastContrast)
    .map((letter) => letter.textContent);
}

async function expectReadable(tab, scene) {
  const faint = await tab.run(findFaintLetters, await tab.screenshot(), ".name span", leastContrast);
  expect(faint.length === 0, `${scene}: too faint to read: ${faint.join(" ")}`);
}

const stylesOf = (tab, selector, properties) =>
  tab.run(
    (selector, properties) =>
      [...document.querySelectorAll(selector)].map((it) => properties.map((name) => getComputedStyle(it)[name]).join()),
    selector,
    properties,
  );

const chair = (name) => `.guest[aria-label=${name}]`;

async function expectPicked(tab, scene, picked, other) {
  const look = async (name) => (await stylesOf(tab, chair(name), ["backgroundColor"]))[0];
  for (const name of picked) {
    expect((await look(name)) !== (await look(other)), `${scene}: ${name} doesn't look picked`);
  }
}

// The letters that are lit are those that don't look like the name's last.
async function expectLit(tab, scene, name, word) {
  const looks = await stylesOf(tab, `${chair(name)} .name span`, ["color", "textDecorationLine", "fontWeight"]);
  const lit = [...name].filter((_, at) => looks[at] !== looks.at(-1)).join("");
  expect(lit === word, `${scene}: ${name} shows "${lit}" as lit, and not ${word}`);
}

await withChromium(async (open) => {
  for (const scheme of ["light", "dark"]) {
    const tab = await open("/?night=rehearsal-1", { "forced-colors": "active", "prefers-color-scheme": scheme });
    const picked = ["PLANET", "PAINTER"];
    for (const name of picked) await tab.click(name);
    await expectReadable(tab, `${scheme}, picked`);
    await expectPicked(tab, `${scheme}, picked`, picked, "CHARIOT");

    await tab.type("PAN");
    await expectReadable(tab, `${scheme}, typing`);
    await expectPicked(tab, `${scheme}, typing`, picked, "CHARIOT");
    for (const name of picked) await expectLit(tab, `${scheme}, typing`, name, "PAN");
  }
});
