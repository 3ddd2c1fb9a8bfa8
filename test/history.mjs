#!/usr/bin/env node
// Wanders through one tab's history, with another site between each visit to the game and the
// next. Wherever it arrives, the only game to be had must be the one that was played last.
//
// It takes a seed, as in `SITE=site/tmp/site test/history.mjs 7`.
import assert from "node:assert/strict";
import { withTab } from "./chromium.mjs";

let luck = Number(process.argv[2] ?? 1);

function oneOf(choices) {
  luck = luck * 48271 % 2147483647;
  return choices[luck % choices.length];
}

// These steps are rare at random. The storage fills up before the first page has ever been left,
// and while a copy is made. Then a page has to drop a later game that it has never held.
const opening = [
  "play with the storage full", "open again", "play", "back", "play with the storage full",
  "leave while a copy of the tab begins a lesson",
  "play", "reload", "play with the storage full", "open again", "play", "back",
  "play with the storage full", "open again",
];

// Chromium keeps a visit's own copy of the tab's storage for as long as another of the site's
// pages is left over from that visit. With `hasNeighbors`, one always is.
async function wander(tab, hasNeighbors) {
  const detour = hasNeighbors ? [tab.neighbor, tab.elsewhere] : [tab.elsewhere];

  // The review or the bill that was reached last, and the bowl that a welcome has to offer.
  let latest = null, offered = null;
  let visit = 0, lastVisit = 0;

  const screen = () => tab.run(() => {
    return [...document.querySelectorAll(".progress, #verdict, #bill")].map(it => it.innerText);
  });

  const isWelcome = async () => (await tab.buttons()).includes("Start cooking");

  async function check() {
    if (!await isWelcome()) return assert.deepEqual(await screen(), latest);
    const back = offered ? [`Back to bowl ${offered}`] : [];
    assert.deepEqual(await tab.buttons(), [...back, "Start cooking", "Take a lesson"]);
  }

  // Plays as far as the next review or the bill.
  async function play({ isAfresh = false, isStorageFull = false } = {}) {
    await tab.setStorageFull(isStorageFull);
    if (await isWelcome() && offered && !isAfresh) {
      await tab.click(`Back to bowl ${offered}`);
      assert.deepEqual(await screen(), latest);
    }

    const buttons = await tab.buttons();
    const next = ["Start cooking", "Play again", "Next bowl", "See the bill"]
      .find(name => buttons.includes(name));
    await tab.click(next);
    if (next !== "See the bill") {
      await tab.slideTo(oneOf([100, 1000, 10_000]));
      await tab.click("Count them");
      await tab.click("Skip");
    }

    latest = await screen();
    offered = await tab.run(() => {
      return "game" in sessionStorage ? document.querySelectorAll(".served").length : null;
    });

    const isWarned = await tab.run(() => document.body.innerText.includes("isn't saved"));
    assert.equal(isWarned, offered === null && next !== "See the bill");
  }

  // This goes a page at a time, or in one jump by the Back button's menu.
  async function move(by) {
    const distance = detour.length + 1;
    for (const pages of oneOf([Array(distance).fill(by), [distance * by]])) await tab.go(pages);
    visit += by;
  }

  const steps = {
    "play": play,
    "play afresh": () => play({ isAfresh: true }),
    "play with the storage full": () => play({ isStorageFull: true }),
    "play to the bill": async () => {
      do await play(); while (!(await tab.buttons()).includes("Play again"));
    },
    "reload": () => tab.reload(),
    "back": () => move(-1),
    "forward": () => move(1),
    "open again": async () => {
      for (const url of [...detour, tab.home]) await tab.visit(url);
      lastVisit = ++visit;
    },
    "leave and come straight back": async () => {
      const before = await screen();
      await tab.visit(tab.elsewhere);
      await tab.go(-1);
      lastVisit = visit;
      assert.deepEqual(await screen(), before);
    },
    "leave while a copy of the tab begins a lesson": async () => {
      const copy = await tab.copy();
      await tab.visit(tab.elsewhere);
      await copy.click("Take a lesson");
      await copy.reload();
      await copy.close();
      await tab.go(-1);
      lastVisit = visit;
    },
  };

  const plays = ["play", "play", "play", "play afresh", "play with the storage full"];
  const moves = () => [
    "open again", "open again", "reload", "leave and come straight back",
    ...(hasNeighbors ? ["leave while a copy of the tab begins a lesson"] : []),
    ...(visit > 0 ? ["back", "back", "back", "back"] : []),
    ...(visit < lastVisit ? ["forward", "forward", "forward", "forward"] : []),
  ];

  async function take(step) {
    console.log(step);
    await steps[step]();
    await check();
  }

  await tab.resize(390, 700);
  await tab.hurry();
  await tab.visit(tab.home);

  for (const step of hasNeighbors ? opening : []) await take(step);
  for (let round = 1; round <= 14; round++) {
    await take(round === 8 ? "play to the bill" : oneOf(plays));
    for (let left = oneOf([1, 2, 3]); left > 0; left--) await take(oneOf(moves()));
  }
}

for (const hasNeighbors of [false, true]) await withTab(tab => wander(tab, hasNeighbors));
