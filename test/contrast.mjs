#!/usr/bin/env node
// Checks the page in light and dark high-contrast themes, by the pixels that Chromium draws.
import { withChromium } from "./support/chromium.mjs";

const leastContrast = 4.5;

function expect(isRight, complaint) {
  if (isRight) return;
  console.error(complaint);
  process.exitCode = 1;
}

// This runs in the page, and looks at all its text, or an open dialog's, apart from the picture of
// the ballroom. What's behind a letter is the commonest color in the middle of its box, and its ink
// is the color there that differs most from that.
async function findFaintText(screenshot, leastContrast) {
  const picture = await createImageBitmap(new Blob([Uint8Array.from(atob(screenshot), (c) => c.charCodeAt(0))]));
  const canvas = new OffscreenCanvas(picture.width, picture.height).getContext("2d", { willReadFrequently: true });
  canvas.drawImage(picture, 0, 0);
  const linear = (byte) => (byte <= 10 ? byte / 3294.6 : ((byte / 255 + 0.055) / 1.055) ** 2.4);

  function contrastIn({ x, y, width, height }) {
    const middle = [x, y + height / 4, width, height / 2].map((length) => length * devicePixelRatio);
    const { data } = canvas.getImageData(...middle);
    const counts = new Map();
    for (let i = 0; i < data.length; i += 4) {
      const light = 0.2126 * linear(data[i]) + 0.7152 * linear(data[i + 1]) + 0.0722 * linear(data[i + 2]) + 0.05;
      counts.set(light, (counts.get(light) ?? 0) + 1);
    }

    const lights = [...counts.keys()].sort((a, b) => counts.get(b) - counts.get(a));
    return Math.max(...lights.map((light) => Math.max(light / lights[0], lights[0] / light)));
  }

  function isFaint(text, at) {
    const letter = new Range();
    letter.setStart(text, at);
    letter.setEnd(text, at + 1);
    return contrastIn(letter.getBoundingClientRect()) < leastContrast;
  }

  const faint = [];
  const texts = document.createTreeWalker(document.querySelector("dialog") ?? document.body, NodeFilter.SHOW_TEXT);
  for (let text; (text = texts.nextNode()); ) {
    if (text.parentElement.closest("#ballroom, .sr-only, :disabled")) continue;
    if ([...text.data.matchAll(/[\w★]/g)].some(({ index }) => isFaint(text, index))) faint.push(text.data);
  }

  return faint;
}

async function expectReadable(tab, scene) {
  const faint = await tab.run(findFaintText, await tab.screenshot(), leastContrast);
  expect(faint.length === 0, `${scene}: too faint to read: ${faint.join(" ")}`);
}

const stylesOf = (tab, selector, properties) =>
  tab.run(
    (selector, properties) =>
      [...document.querySelectorAll(selector)].map((it) => properties.map((name) => getComputedStyle(it)[name]).join()),
    selector,
    properties,
  );

const chair = (name) => `.guest[aria-label=${name}]`;

async function expectPicked(tab, scene, picked, other) {
  const look = async (name) => (await stylesOf(tab, chair(name), ["backgroundColor"]))[0];
  for (const name of picked) {
    expect((await look(name)) !== (await look(other)), `${scene}: ${name} doesn't look picked`);
  }
}

// The letters that are lit are those that don't look like the name's last.
async function expectLit(tab, scene, name, word) {
  const looks = await stylesOf(tab, `${chair(name)} .name span`, ["color", "textDecorationLine", "fontWeight"]);
  const lit = [...name].filter((_, at) => looks[at] !== looks.at(-1)).join("");
  expect(lit === word, `${scene}: ${name} shows "${lit}" as lit, and not ${word}`);
}

async function expectDialogReadable(tab, scene, opener, closer) {
  await tab.click(opener);
  await expectReadable(tab, `${scene}, ${opener}`);
  await tab.click(closer);
}

// Plays a night, in which PLANET is picked both sitting and dancing.
async function play(tab, scheme) {
  await expectReadable(tab, `${scheme}, fresh`);
  await expectDialogReadable(tab, `${scheme}, fresh`, "How to play", "To the dance");
  await expectDialogReadable(tab, `${scheme}, fresh`, "Guest book", "Close");
  for (const [first, second, word, bystander] of [
    ["PLANET", "PAINTER", "PANT", "CHARIOT"],
    ["PLANET", "CLARINET", "LANE", "PAINTER"],
    ["CHARIOT", "CLARINET", "CART", "PLANET"],
    ["PAINTER", "PLANET", "PANE", "CHARIOT"],
  ]) {
    const scene = `${scheme}, ${word}`;
    for (const name of [first, second]) await tab.click(name);
    await expectReadable(tab, `${scene} picked`);
    await expectPicked(tab, `${scene} picked`, [first, second], bystander);

    await tab.type(word.slice(0, 3));
    await expectReadable(tab, `${scene} begun`);
    await expectPicked(tab, `${scene} begun`, [first, second], bystander);
    for (const name of [first, second]) await expectLit(tab, `${scene} begun`, name, word.slice(0, 3));

    await tab.type(word.slice(3));
    await tab.click("Dance");
    await expectReadable(tab, `${scene} danced`);
    await expectDialogReadable(tab, `${scene} danced`, "Guest book", "Close");
  }

  await expectDialogReadable(tab, `${scheme}, finished`, "Start this night over", "Cancel");
}

await withChromium(async (open) => {
  for (const scheme of ["light", "dark"]) {
    await play(await open("/?night=rehearsal-1", { "forced-colors": "active", "prefers-color-scheme": scheme }), scheme);
  }
});
