#!/usr/bin/env node
// Looks at the page with forced colors, as a high contrast theme has them. It goes by the pixels,
// since the styles don't say what the browser draws in that mode.
import assert from "node:assert/strict";
import { mkdtempSync, rmSync, writeFileSync } from "node:fs";
import { tmpdir } from "node:os";
import { join } from "node:path";
import { after, test } from "node:test";
import { becomesTrue, launch, program, serve } from "./chromium.mjs";

if (!program) {
  writeFileSync(process.env.SKIP_FILE, "Chromium wasn't found.");
  process.exit(0);
}

const profile = mkdtempSync(join(tmpdir(), "soup-"));
const browser = await launch(profile);
after(async () => {
  await browser.kill();
  rmSync(profile, { recursive: true, maxRetries: 10 });
});

await browser.resize(1400, 1400);
await browser.visit(await serve(process.env.SITE, process.env.PORT));
await click("dialog .primary");

async function click(...selectors) {
  const press = (it) => document.querySelector(it)?.dispatchEvent(new MouseEvent("click", { bubbles: true }));
  for (const selector of selectors) {
    assert(await becomesTrue(async () => (await browser.run(press, selector)) !== undefined), selector);
  }
}

// For each match, its words that stand out from what's behind them, and those that don't.
async function look(selector) {
  await browser.run(() => new Promise((drawn) => requestAnimationFrame(() => setTimeout(drawn))));
  return browser.run(readPixels, selector, await browser.screenshot());
}

async function readPixels(selector, png) {
  const bytes = Uint8Array.from(atob(png), (it) => it.charCodeAt(0));
  const picture = await createImageBitmap(new Blob([bytes]));
  const canvas = new OffscreenCanvas(picture.width, picture.height).getContext("2d");
  canvas.drawImage(picture, 0, 0);

  const linear = (it) => (it <= 10 ? it / 3295 : ((it / 255 + 0.055) / 1.055) ** 2.4);
  function brightnesses({ x, y, width, height }) {
    const { data } = canvas.getImageData(x, y, width, height);
    return Array.from({ length: data.length / 4 }, (_, at) => {
      const [red, green, blue] = [...data.slice(at * 4, at * 4 + 3)].map(linear);
      return 0.2126 * red + 0.7152 * green + 0.0722 * blue + 0.05;
    });
  }

  return [...document.querySelectorAll(selector)].map((element) => {
    const [legible, faint] = [[], []];
    const walker = document.createTreeWalker(element, NodeFilter.SHOW_TEXT);
    while (walker.nextNode()) {
      const words = walker.currentNode.data.trim();
      if (!words) continue;
      const range = new Range();
      range.selectNode(walker.currentNode);
      const found = brightnesses(range.getClientRects()[0]).sort((one, other) => one - other);
      const behind = found[found.length >> 1];
      const contrast = Math.max(behind / found[0], found.at(-1) / behind);
      (contrast >= 4.5 ? legible : faint).push(words);
    }

    return { legible, faint };
  });
}

function inEachTheme(title, steps) {
  for (const theme of ["light", "dark"]) {
    test(`${title}, in a ${theme} theme`, { timeout: 240_000 }, async () => {
      await browser.emulate({
        "forced-colors": "active",
        "prefers-color-scheme": theme,
        "prefers-reduced-motion": "reduce",
      });
      await click("[aria-label='Choose a day']", ".tile.soup-monday");
      await steps();
    });
  }
}

const legible = async (selector) => (await look(selector)).map((it) => it.legible.join(" "));

inEachTheme("Monday's troubles show their titles and sizes, whichever is picked", async () => {
  for (const row of [1, 2]) {
    await click(`li:nth-child(${row}) > .trouble`);
    assert.deepEqual(await legible(".range"), ["1 2", "4 5"]);
    assert.deepEqual(await legible(".trouble strong"), ["Key down the drain", "Noisy class"]);
  }
});

inEachTheme("all of Mr Singh's card can be read when it's picked", async () => {
  await click(".who-singh .pick");
  assert.deepEqual(await legible(".who-singh .pick"), [
    "Mr Singh 2 teacup Size 3 at 1:30 In the staff room Done at 1:10",
  ]);
});
