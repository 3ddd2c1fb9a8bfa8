#!/usr/bin/env node
// With the browser's font size raised, no words overlap or are cut short, every button is inside
// its panel's padding, and nothing scrolls sideways.
import assert from "node:assert/strict";
import { withTab } from "./chromium.mjs";
import { bowl, kept, routine } from "./games.mjs";
import { followCanvas, misfits } from "./misfits.mjs";

const fontSizes = [20, 24];
const screens = [[320, 568], [375, 667], [721, 900], [768, 900]];

const game = bowl(routine(3, "fold cut cut fold cut fold"), 40);

// Each scene has a kept game, and the steps from the welcome that offers it.
const scenes = {
  "the welcome": [kept(game, 3, "guessing"), async () => {}],
  "a question": [kept(game, 3, "guessing"), tab => tab.click("Back to bowl 4")],
  "a review": [kept(game, 3, "reviewing"), tab => tab.click("Back to bowl 4")],
  "the bill": [kept(game, 6, "reviewing"), async tab => {
    await tab.click("Back to bowl 7");
    await tab.click("See the bill");
  }],
};

const found = [];
await withTab(async tab => {
  await tab.hurry();
  await tab.visit(tab.home);
  for (const [name, [text, reach]] of Object.entries(scenes)) {
    await tab.run(text => sessionStorage.setItem("game", text), text);
    await tab.reload();
    await tab.run(followCanvas);
    await reach(tab);
    for (const size of fontSizes) {
      await tab.setFontSize(size);
      for (const [width, height] of screens) {
        await tab.resize(width, height);
        const faults = await tab.run(misfits);
        if (faults.length > 0) found.push(`${name}, ${size}px, ${width}×${height}: ${faults.join(", ")}`);
      }
    }
  }
});

assert.equal(found.length, 0, found.join("\n"));
