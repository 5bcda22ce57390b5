#!/usr/bin/env node
// Looks at the page with forced colors, as a high contrast theme has them. It goes by the pixels,
// since the styles don't say what the browser draws in that mode.
import assert from "node:assert/strict";
import { mkdtempSync, rmSync, writeFileSync } from "node:fs";
import { tmpdir } from "node:os";
import { join } from "node:path";
import { after, test } from "node:test";
import { becomesTrue, launch, program, serve } from "./chromium.mjs";

if (!program) {
  writeFileSync(process.env.SKIP_FILE, "Chromium wasn't found.");
  process.exit(0);
}

const profile = mkdtempSync(join(tmpdir(), "soup-"));
const browser = await launch(profile);
after(async () => {
  await browser.kill();
  rmSync(profile, { recursive: true, maxRetries: 10 });
});

await browser.resize(1400, 1400);
await browser.visit(await serve(process.env.SITE, process.env.PORT));
await click("dialog .primary");

async function fire(type, selector, index = 0) {
  const send = (type, selector, index) =>
    document.querySelectorAll(selector)[index]?.dispatchEvent(new PointerEvent(type, { bubbles: true }));
  const isSent = async () => (await browser.run(send, type, selector, index)) !== undefined;
  assert(await becomesTrue(isSent), `no ${selector}`);
  await browser.run(async () => {
    await new Promise((drawn) => requestAnimationFrame(() => setTimeout(drawn)));
    for (const animation of document.getAnimations()) animation.cancel();
  });
}

async function click(...selectors) {
  for (const selector of selectors) await fire("click", selector);
}

// Runs in the page. It's the box of each match, and of each piece of text in it.
function measure(selector) {
  return [...document.querySelectorAll(selector)].map((element) => {
    const pieces = [];
    const walker = document.createTreeWalker(element, NodeFilter.SHOW_TEXT);
    while (walker.nextNode()) {
      const [words, range] = [walker.currentNode.data.trim(), new Range()];
      range.selectNode(walker.currentNode);
      const box = range.getClientRects()[0]?.toJSON();
      if (words && box) pieces.push({ words, box });
    }

    return { box: element.getBoundingClientRect().toJSON(), pieces };
  });
}

// Runs in the page. It's the brightness of each pixel in each box, such that a ratio is a contrast.
async function decode(png, boxes) {
  const bytes = Uint8Array.from(atob(png), (it) => it.charCodeAt(0));
  const picture = await createImageBitmap(new Blob([bytes]));
  const canvas = new OffscreenCanvas(picture.width, picture.height).getContext("2d");
  canvas.drawImage(picture, 0, 0);
  const linear = (it) => (it <= 10 ? it / 3295 : ((it / 255 + 0.055) / 1.055) ** 2.4);
  return boxes.map(({ x, y, width, height }) => {
    const { data } = canvas.getImageData(x, y, width, height);
    return Array.from({ length: data.length / 4 }, (_, at) => {
      const [red, green, blue] = [...data.slice(at * 4, at * 4 + 3)].map(linear);
      return 0.2126 * red + 0.7152 * green + 0.0722 * blue + 0.05;
    });
  });
}

const pixelsIn = async (boxes) => browser.run(decode, await browser.screenshot(), boxes);
const contrast = (one, other) => Math.max(one / other, other / one);
const wordsOf = (pieces) => pieces.map((it) => it.words).join(" ");

// For each match, the words that stand out from what's behind them.
async function legible(selector) {
  const matches = await browser.run(measure, selector);
  const pixels = await pixelsIn(matches.flatMap((it) => it.pieces.map((piece) => piece.box)));
  const standsOut = (all) => {
    const behind = all.toSorted((one, other) => one - other)[all.length >> 1];
    return all.some((pixel) => contrast(pixel, behind) >= 4.5);
  };

  return matches.map(({ pieces }) => wordsOf(pieces.filter(() => standsOut(pixels.shift()))));
}

// Picks each match after the one before it. It has to change by as much as a line all round it, and
// every word of them all has to be legible.
async function pickEach(selector, event) {
  const count = (await browser.run(measure, selector)).length;
  assert(count > 1, selector);
  await fire(event, selector, count - 1);
  for (let index = 0; index < count; index++) {
    const { x, y, width, height } = (await browser.run(measure, selector))[index].box;
    const around = { x: x - 3, y: y - 3, width: width + 6, height: height + 6 };
    const [before] = await pixelsIn([around]);
    await fire(event, selector, index);
    const [picked] = await pixelsIn([around]);
    const changed = picked.filter((pixel, at) => contrast(pixel, before[at]) >= 3).length;
    assert(changed >= 2 * (width + height), `${selector} ${index} doesn't look picked`);
    const written = (await browser.run(measure, selector)).map((it) => wordsOf(it.pieces));
    assert.deepEqual(await legible(selector), written);
  }
}

function inEachTheme(title, steps) {
  for (const theme of ["light", "dark"]) {
    test(`${title}, in a ${theme} theme`, { timeout: 240_000 }, async () => {
      await browser.emulate({
        "forced-colors": "active",
        "prefers-color-scheme": theme,
        "prefers-reduced-motion": "reduce",
      });
      await click("[aria-label='Choose a day']", ".tile.soup-monday");
      await steps();
    });
  }
}

inEachTheme("Monday's troubles show their titles and sizes, whichever is picked", async () => {
  for (const row of [1, 2]) {
    await click(`li:nth-child(${row}) > .trouble`);
    assert.deepEqual(await legible(".range"), ["1 2", "4 5"]);
    assert.deepEqual(await legible(".trouble strong"), ["Key down the drain", "Noisy class"]);
  }
});

inEachTheme("all of Mr Singh's card can be read when it's picked", async () => {
  await click(".who-singh .pick");
  assert.deepEqual(await legible(".who-singh .pick"), [
    "Mr Singh 2 teacup Size 3 at 1:30 In the staff room Done at 1:10",
  ]);
});

inEachTheme("any trouble, card or route looks picked, and can still be read", async () => {
  for (const day of ["monday", "friday"]) {
    await click("[aria-label='Choose a day']", `.tile.soup-${day}`);
    await pickEach(".trouble", "click");
    await click("[aria-label='The library']");
    await pickEach(".pick", "click");
    await click(".pick[aria-pressed=true]", ".who-singh .pick");
    await pickEach(".choice", "pointerenter");
  }
});
