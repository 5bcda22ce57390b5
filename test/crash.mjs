#!/usr/bin/env node
// Kills a real browser in the middle of an afternoon, and opens the page again.
import assert from "node:assert/strict";
import { mkdtempSync, readFileSync, rmSync, writeFileSync } from "node:fs";
import { tmpdir } from "node:os";
import { join } from "node:path";
import { test } from "node:test";
import { setTimeout as sleep } from "node:timers/promises";
import { isDeepStrictEqual } from "node:util";
import { becomesTrue, launch, program, serve } from "./chromium.mjs";

if (!program) {
  writeFileSync(process.env.SKIP_FILE, "Chromium wasn't found.");
  process.exit(0);
}

const url = await serve(process.env.SITE, process.env.PORT);

class Player {
  profile = mkdtempSync(join(tmpdir(), "soup-"));

  async open() {
    this.browser = await launch(this.profile);
    await this.browser.visit(url);
    await this.waitFor(".spoonfuls");
  }

  async crash() {
    await sleep(2000);
    await this.browser.kill();
    await this.open();
  }

  // Quitting puts these on the disk.
  async inherit(saves) {
    await this.browser.run((it) => void Object.assign(localStorage, it), saves);
    await this.browser.quit();
    await this.open();
  }

  async leave() {
    await this.browser.kill();
    rmSync(this.profile, { recursive: true, maxRetries: 10 });
  }

  texts(selector) {
    const read = (it) => [...document.querySelectorAll(it)].map((found) => found.textContent);
    return this.browser.run(read, selector);
  }

  async waitFor(selector) {
    assert(await becomesTrue(async () => (await this.texts(selector))?.length), `no ${selector}`);
  }

  async click(...selectors) {
    for (const selector of selectors) {
      await this.waitFor(selector);
      await this.browser.run((it) => document.querySelector(it).click(), selector);
    }
  }

  // Gives the page time to settle.
  async sees(selector, expected) {
    await becomesTrue(async () => isDeepStrictEqual(await this.texts(selector), expected));
    assert.deepEqual(await this.texts(selector), expected);
  }
}

function play(title, steps) {
  test(title, { timeout: 240_000 }, async (context) => {
    const player = new Player();
    context.after(() => player.leave());
    await player.open();
    await steps(player);
  });
}

play("a crash doesn't put a spoonful back, or greet the player as new", async (player) => {
  await player.click("dialog .primary", ".who-lin .spoon");
  await player.crash();
  await player.sees(".spoonfuls, .who-lin .size, dialog h2", ["8 spoonfuls", "3 satchel"]);
});

play("a crash doesn't take the flask away, or pour it back", async (player) => {
  await player.click("dialog .primary", ".who-tuttle .flask");
  await player.crash();
  await player.sees(".who-tuttle .holding", ["Has the flask: 0"]);
  await player.click(".who-tuttle .flask");
  await player.crash();
  await player.sees(".spoonfuls, .who-tuttle .holding", ["8 spoonfuls", "Has the flask: 1"]);
});

play("every other kind of save outlasts a crash", async (player) => {
  const facts = ".top hgroup p, time, .spoonfuls, .teacher .size, .doing, .when, .tally";
  await player.click("dialog .primary");
  for (const clicks of [
    [".who-tuttle .pick", ".choice"],
    [".who-pomfret .pick", ".choice", ".who-pomfret .recall", ".take-back"],
    ["#run", ".bulletin .good", "#run"], // The clock runs until the key is found.
    ["[aria-label='Choose a day']", ".tile.soup-pot_luck"],
  ]) {
    const earlier = await player.texts(facts);
    await player.click(...clicks);
    assert(await becomesTrue(async () => !isDeepStrictEqual(await player.texts(facts), earlier)));
    const before = await player.texts(facts);
    await player.crash();
    await player.sees(facts, before);
  }
});

play("a crash doesn't bring back a run that was wound back", async (player) => {
  await player.click("dialog .primary", "#run");
  await player.sees("time, #run", ["1:20", "Run the clock"]);
  await player.click(".wind-back");
  await player.crash();
  await player.sees("time, .wind-back, dialog h2", ["1:00", "Nothing to wind back"]);
});

// It's 1:20, and the pot has 8 spoonfuls.
const oldDay = JSON.parse(readFileSync("site/src/rules/first_version_day.json"));
const oldSaves = (day) => ({
  "soup.afternoon": JSON.stringify({ bookmark: { weekday: "monday", day } }),
  "soup.record": `{"stars":[["friday",1]]}`,
});

play("a grade outlasts a crash, and an earlier version's saves don't replace it", async (player) => {
  // Both troubles are fixed, but Mr Singh is stuck, which makes two stars.
  const day = structuredClone({ ...oldDay, now: 149 });
  day.setup.troubles.length = 2;
  day.fixes.push({ who: "okafor", mishap: "noise", minute: 22, size: 4 });
  await player.inherit(oldSaves(day));
  await player.click(".who-lin .spoon", "#run");
  await player.waitFor(".stamp");
  await player.crash();
  await player.sees(".top time, .spoonfuls", ["3:30", "7 spoonfuls"]);
  await player.click("[aria-label='Choose a day']");
  await player.sees(".tile.soup-monday .won", ["", ""]);
  await player.sees(".tile.soup-friday .won", [""]);
});

function fillStorage() {
  for (let size = 2 ** 23; size >= 1; size /= 2) {
    try {
      localStorage.filler = (localStorage.filler ?? "") + "x".repeat(size);
    } catch {}
  }
}

play("a crash doesn't bring back a save that was given up, with its fuller pot", async (player) => {
  await player.inherit(oldSaves(oldDay));
  await player.browser.run(fillStorage);
  await player.click(".who-lin .spoon");
  await player.sees("dialog .primary", ["Play on without saving"]);
  await player.click("dialog .primary");
  await player.sees("time, .spoonfuls", ["1:20", "7 spoonfuls"]);
  await player.crash();
  await player.sees("time, .spoonfuls", ["1:00", "9 spoonfuls"]);
});
