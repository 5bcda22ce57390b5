#!/usr/bin/env node
// Kills a real browser in the middle of an afternoon, and opens the page again.
import assert from "node:assert/strict";
import { mkdtempSync, rmSync, writeFileSync } from "node:fs";
import { tmpdir } from "node:os";
import { join } from "node:path";
import { test } from "node:test";
import { setTimeout as sleep } from "node:timers/promises";
import { isDeepStrictEqual } from "node:util";
import { becomesTrue, launch, program, serve } from "./chromium.mjs";

if (!program) {
  writeFileSync(process.env.SKIP_FILE, "Chromium wasn't found.");
  process.exit(0);
}

const url = await serve(process.env.SITE, process.env.PORT);

class Player {
  profile = mkdtempSync(join(tmpdir(), "soup-"));

  async open() {
    this.browser = await launch(this.profile);
    await this.browser.visit(url);
    await this.waitFor(".spoonfuls");
  }

  async crash() {
    await sleep(2000);
    await this.browser.kill();
    await this.open();
  }

  async leave() {
    await this.browser.kill();
    rmSync(this.profile, { recursive: true, maxRetries: 10 });
  }

  texts(selector) {
    const read = (it) => [...document.querySelectorAll(it)].map((found) => found.textContent);
    return this.browser.run(read, selector);
  }

  async waitFor(selector) {
    assert(await becomesTrue(async () => (await this.texts(selector))?.length), `no ${selector}`);
  }

  async click(...selectors) {
    for (const selector of selectors) {
      await this.waitFor(selector);
      await this.browser.run((it) => document.querySelector(it).click(), selector);
    }
  }

  // Gives the page time to settle.
  async sees(selector, expected) {
    await becomesTrue(async () => isDeepStrictEqual(await this.texts(selector), expected));
    assert.deepEqual(await this.texts(selector), expected);
  }
}

function play(title, steps) {
  test(title, { timeout: 240_000 }, async (context) => {
    const player = new Player();
    context.after(() => player.leave());
    await player.open();
    await steps(player);
  });
}

play("a crash doesn't put a spoonful back, or greet the player as new", async (player) => {
  await player.click("dialog .primary", ".who-lin .spoon");
  await player.crash();
  await player.sees(".spoonfuls, .who-lin .size, dialog h2", ["8 spoonfuls", "3 satchel"]);
});
