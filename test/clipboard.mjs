#!/usr/bin/env node
// If the browser refuses to copy a result, the page says so, and the bill stays.
import assert from "node:assert/strict";
import { withTab } from "./chromium.mjs";
import { bowl, kept, routine } from "./games.mjs";

const lastReview = kept(bowl(routine(3, "fold cut cut fold cut fold"), 100), 6, "reviewing");

await withTab(async tab => {
  const permission = { name: "clipboard-write" };
  await tab.browser("Browser.setPermission", { permission, setting: "denied" });
  await tab.visit(tab.home);
  await tab.run(text => { sessionStorage.game = text; }, lastReview);
  await tab.reload();
  await tab.click("Back to bowl 7");
  await tab.click("See the bill");

  const textOf = selector => tab.run(it => document.querySelector(it).innerText, selector);
  const bill = await textOf(".dock");
  await tab.run(() => document.querySelector(".dock button:last-child").click());
  await tab.shows("This browser wouldn't copy it.");
  assert.doesNotMatch(await textOf("body"), /Copied your result/);
  assert.equal(await textOf(".dock"), bill);
  assert.match(bill, /^364 of 700/);
});
