#!/usr/bin/env node
// Reads the game in high-contrast colors, from the pixels that Chromium draws.
import assert from "node:assert/strict";
import { withTab } from "./support/chromium.mjs";
import { contrast, photograph } from "./support/pixels.mjs";

const print = (subject, claimed, doorstep) => ({ print: { subject, claimed, doorstep } });
const day = (printing) => [printing, "check_nothing", "sleep"];
const thursday = {
  seed: 4242,
  moves: [print(12, 4, 60), print(10, 5, 18), print(8, 3, 6)].flatMap(day),
};

// These are in src/rules/paper.stet.
const roofs = { bugle: "#2160c4", comet: "#cc2f62", lantern: "#e0a010" };

async function open(tab, game) {
  await tab.visit("/", JSON.stringify(game));
  await tab.until(() => document.getAnimations().length === 0);
}

function boxes(tab, selector) {
  return tab.run((all) => {
    return [...document.querySelectorAll(all)].map((one) => one.getBoundingClientRect().toJSON());
  }, selector);
}

// Thursday morning in town 4242, where only the Bugle's Tuesday card has a corner.
async function readThursday(tab) {
  await open(tab, thursday);
  const picture = await photograph(tab), faults = [];
  for (const part of [".stars", "svg", ".truth"]) {
    const [box] = await boxes(tab, `.hand [aria-pressed=true] ${part}`);
    if (picture.contrastIn(box) < 4.5) faults.push(`the chosen card's ${part} can't be read`);
  }

  const [chosen, ...others] = (await boxes(tab, ".claims button")).map(picture.mainColor);
  if (others.some((other) => contrast(chosen, other) < 3)) faults.push("one star isn't plainly chosen");

  const cards = await boxes(tab, ".printed button");
  const cornered = [...cards.keys()].filter((at) => picture.count(cards[at], "#f01000") > 20);
  if (cornered.join() !== "1") faults.push(`the cards with corners are [${cornered}]`);

  for (const [paper, roof] of Object.entries(roofs)) {
    const [box] = await boxes(tab, `.paper.${paper}`);
    if (picture.count(box, roof) < 500) faults.push(`the ${paper} doesn't show ${roof}`);
  }

  return faults;
}

await withTab(async (tab) => {
  await tab.resize(1280, 1000);
  const faults = [];
  for (const theme of ["light", "dark"]) {
    await tab.send("Emulation.setEmulatedMedia", {
      features: [
        { name: "forced-colors", value: "active" },
        { name: "prefers-color-scheme", value: theme },
      ],
    });
    for (const fault of await readThursday(tab)) faults.push(`${theme}: ${fault}`);
  }

  assert.deepEqual(faults, []);
});
