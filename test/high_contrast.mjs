#!/usr/bin/env node
// Reads the game in high-contrast colors, from the pixels that Chromium draws.
import assert from "node:assert/strict";
import { withTab } from "./support/chromium.mjs";
import { contrast, photograph } from "./support/pixels.mjs";

const print = (subject, claimed, doorstep) => ({ print: { subject, claimed, doorstep } });
const day = (printing) => [printing, "check_nothing", "sleep"];
const thursday = {
  seed: 4242,
  moves: [print(12, 4, 60), print(10, 5, 18), print(8, 3, 6)].flatMap(day),
};

const thursdayAnd = (...moves) => ({ ...thursday, moves: [...thursday.moves, ...moves] });
const idleDay = day("print_nothing");

// Each kind of screen, and what to click once it's open.
const screens = {
  morning: [thursday],
  "drafting a lie": [thursday, ".hand button:last-child", ".claims button:last-child"],
  cover: [{ seed: 7, friends: { comet: true }, moves: [print(14, 5, 9)] }],
  evening: [thursdayAnd("print_nothing")],
  night: [thursdayAnd("print_nothing", { check: 4 })],
  "final edition": [thursdayAnd(...idleDay, ...idleDay, ...idleDay, "check_nothing", "sleep")],
};

// These are in src/rules/paper.stet.
const roofs = { bugle: "#2160c4", comet: "#cc2f62", lantern: "#e0a010" };

async function open(tab, game, ...clicks) {
  await tab.visit("/", JSON.stringify(game));
  for (const target of clicks) await tab.run((one) => document.querySelector(one).click(), target);
  await tab.until(() => document.getAnimations().length === 0);
}

function boxes(tab, selector) {
  return tab.run((all) => {
    return [...document.querySelectorAll(all)].map((one) => one.getBoundingClientRect().toJSON());
  }, selector);
}

// Thursday morning in town 4242, where only the Bugle's Tuesday card has a corner.
async function readThursday(tab) {
  await open(tab, thursday);
  const picture = await photograph(tab), faults = [];
  for (const part of [".stars", "svg", ".truth"]) {
    const [box] = await boxes(tab, `.hand [aria-pressed=true] ${part}`);
    if (picture.contrastIn(box) < 4.5) faults.push(`the chosen card's ${part} can't be read`);
  }

  const [chosen, ...others] = (await boxes(tab, ".claims button")).map(picture.mainColor);
  if (others.some((other) => contrast(chosen, other) < 3)) faults.push("one star isn't plainly chosen");

  const cards = await boxes(tab, ".printed button");
  const cornered = [...cards.keys()].filter((at) => picture.count(cards[at], "#f01000") > 20);
  if (cornered.join() !== "1") faults.push(`the cards with corners are [${cornered}]`);

  for (const [paper, roof] of Object.entries(roofs)) {
    const [box] = await boxes(tab, `.paper.${paper}`);
    if (picture.count(box, roof) < 500) faults.push(`the ${paper} doesn't show ${roof}`);
  }

  return faults;
}

// Runs in the page. It finds all the words and icons, each choice beside one that's not chosen, and
// the marks, which are the elements that have nothing but their paint to show.
function survey() {
  const boxOf = (thing) => thing.getBoundingClientRect().toJSON();
  const isInView = (element, box) => {
    return element.contains(document.elementFromPoint(box.x + box.width / 2, box.y + box.height / 2));
  };

  const words = [];
  for (const element of document.querySelectorAll(".page :not(:disabled, :disabled *, svg *)")) {
    if (element.matches("svg")) words.push({ name: "an icon", element, box: boxOf(element) });
    for (const node of element.childNodes) {
      if (node.nodeType !== Node.TEXT_NODE || !/[\p{L}\p{N}\p{S}]/u.test(node.data)) continue;
      const range = new Range();
      range.selectNode(node);
      words.push({ name: node.data, element, box: boxOf(range) });
    }
  }

  const chosen = [...document.querySelectorAll("[aria-pressed=true], [aria-current=date]")];
  window.marks = [...document.querySelectorAll(".page :empty:not(canvas, svg *)")]
    .filter((mark) => mark.offsetWidth > 0 && mark.offsetHeight > 0);
  return {
    words: words
      .filter(({ element, box }) => box.width > 1 && isInView(element, box))
      .map(({ name, box }) => ({ name, box })),
    choices: chosen.map((one) => ({
      name: one.textContent,
      box: boxOf(one),
      other: boxOf(one.nextElementSibling ?? one.previousElementSibling),
    })),
    marks: window.marks.map((mark) => ({ name: mark.className, box: boxOf(mark) })),
  };
}

// On any screen, all the words can be read, what's chosen stands out, and every mark shows.
async function readScreen(tab, screen) {
  await open(tab, ...screen);
  const { words, choices, marks } = await tab.run(survey);
  assert(words.length > 50 && choices.length > 0);
  const picture = await photograph(tab);
  await tab.run(() => window.marks.forEach((mark) => (mark.style.visibility = "hidden")));
  const unmarked = await photograph(tab);

  // A hollow star is too thin to fill a pixel, so even black on white it falls short of 4.5.
  return [
    ...words
      .filter(({ name, box }) => picture.contrastIn(box) < (name.startsWith("☆") ? 3 : 4.5))
      .map(({ name }) => `"${name}" can't be read`),
    ...choices
      .filter(({ box, other }) => contrast(picture.mainColor(box), picture.mainColor(other)) < 3)
      .map(({ name }) => `"${name}" isn't plainly chosen`),
    ...marks
      .filter(({ box }) => picture.colors(box).join() === unmarked.colors(box).join())
      .map(({ name }) => `a ${name} doesn't show`),
  ];
}

await withTab(async (tab) => {
  await tab.resize(1280, 1000);
  const faults = [];
  for (const theme of ["light", "dark"]) {
    await tab.send("Emulation.setEmulatedMedia", {
      features: [
        { name: "forced-colors", value: "active" },
        { name: "prefers-color-scheme", value: theme },
      ],
    });
    for (const fault of await readThursday(tab)) faults.push(`${theme}: ${fault}`);
    for (const [name, screen] of Object.entries(screens)) {
      for (const fault of await readScreen(tab, screen)) faults.push(`${theme}, ${name}: ${fault}`);
    }
  }

  assert.deepEqual(faults, []);
});
