#!/usr/bin/env node
// With the browser's font size raised, no words overlap or are cut short, every button is inside
// its panel's padding, and nothing scrolls sideways.
import assert from "node:assert/strict";
import { withTab } from "./chromium.mjs";
import { bowl, kept, routine } from "./games.mjs";
import { followCanvas, misfits } from "./misfits.mjs";

const fontSizes = [16, 17, 18, 19, 20, 21, 22, 23, 24];
const sixScreens = [[320, 568], [375, 667], [667, 331], [844, 340], [730, 900], [1280, 800]];
const screens = [...sixScreens, [721, 900], [768, 900], [800, 900]];

// This has millions both in hand and on the tray, and ends on 9,447,840.
const longest = routine(5, "fold thirds thirds thirds thirds thirds thirds thirds thirds thirds "
  + "thirds fold fold fold fold toss toss toss join");
const game = bowl(longest, 10_000_000);
const lesson = bowl(longest, 5, () => 10_000_000);

async function resume(tab, bowl) {
  await tab.shows(`Back to bowl ${bowl}`);
  await tab.click(`Back to bowl ${bowl}`);
}

async function seeBill(tab) {
  await resume(tab, 7);
  await tab.click("See the bill");
  await tab.shows("Play again");
}

// Each scene has a kept game, and the steps from the welcome that offers it. They have the longest
// words and figures that there are, with either 700 points or none.
const scenes = {
  "the plain welcome": ["", async () => {}],
  "the welcome": [kept(game, 6, "guessing"), async () => {}],
  "a routine that isn't saved": [kept(game, 6, "watching", { special: "thirds" }), async tab => {
    await tab.pauseAt("Back to bowl");
    await tab.run(() => { Storage.prototype.setItem = () => { throw new DOMException("Full"); }; });
    await resume(tab, 7);
    await tab.shows("This game isn't saved.");
  }],
  "a stop": [kept(lesson, 6, "stopped", { answers: lesson.answers.slice(0, 2) }), async tab => {
    await resume(tab, 7);
    await tab.slideTo(900_000);
  }],
  "the final question": [kept(game, 6, "guessing"), async tab => {
    await resume(tab, 7);
    await tab.slideTo(10_000_000);
  }],
  "a count": [kept(game, 6, { counting: 10_000_000 }), async tab => {
    await Promise.all([tab.pauseAt("9,447,840"), resume(tab, 7)]);
  }],
  "a review": [kept(game, 6, "reviewing"), tab => resume(tab, 7)],
  "a lesson's review": [kept(lesson, 5, "reviewing"), tab => resume(tab, 6)],
  "a lesson's working": [kept(lesson, 5, "reviewing"), async tab => {
    await resume(tab, 6);
    await tab.run(() => document.querySelector(".buttons button").click());
    await tab.shows("Your gut");
  }],
  "the bill": [kept(game, 6, "reviewing"), seeBill],
  "a lesson's bill": [kept(lesson, 6, "reviewing"), seeBill],
};

const found = [];
await withTab(async tab => {
  await tab.hurry();
  await tab.visit(tab.home);
  for (const [name, [text, reach]] of Object.entries(scenes)) {
    await tab.run(text => { sessionStorage.game = text; }, text);
    await tab.reload();
    await tab.run(followCanvas);
    await reach(tab);
    for (const size of fontSizes) {
      await tab.setFontSize(size);
      for (const [width, height] of screens) {
        await tab.resize(width, height);
        const faults = (await tab.run(misfits)).join(", ");
        if (faults !== "") found.push(`${name}, ${size}px, ${width}×${height}: ${faults}`);
      }
    }
  }
});

assert.equal(found.length, 0, found.join("\n"));
