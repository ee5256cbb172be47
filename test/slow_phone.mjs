#!/usr/bin/env node
// On a slow phone, a second tap waits for the page, and may be handled long after it was made.
import assert from "node:assert/strict";
import { setTimeout as sleep } from "node:timers/promises";
import { withTab } from "./support/chromium.mjs";

// `timestamp` is when the finger came down, in seconds, however late the page hears of it.
async function tap(tab, point, timestamp = Date.now() / 1000) {
  const touch = (type, touchPoints) => {
    return tab.send("Input.dispatchTouchEvent", { type, touchPoints, timestamp });
  };
  await Promise.all([touch("touchStart", [point]), touch("touchEnd", [])]);
}

// The middle of the desk's main button, once that's ready.
async function mainButton(tab) {
  await tab.until(() => document.querySelector(".desk footer button:not([aria-disabled=true])") !== null);
  return tab.run(() => {
    const box = document.querySelector(".desk footer button").getBoundingClientRect();
    return { x: box.x + box.width / 2, y: box.y + box.height / 2 };
  });
}

async function showCards(tab) {
  await tap(tab, await mainButton(tab));
  await tab.until(() => document.querySelector(".hand") !== null);
}

await withTab(async (tab) => {
  await tab.resize(390, 664);
  await tab.send("Emulation.setTouchEmulationEnabled", { enabled: true });

  // The taps are 0.2 seconds apart. The page hears of the second as soon as it can, or else only
  // when its buttons are ready again.
  for (const isHeardLate of [false, true]) {
    await tab.visit("/?town=7&friends=comet,lantern");
    await showCards(tab);
    await sleep(2000);
    const print = await mainButton(tab);
    await tab.send("Emulation.setCPUThrottlingRate", { rate: 10 });
    const start = Date.now() / 1000;
    const first = tap(tab, print, start);
    await sleep(isHeardLate ? 2000 : 200);
    if (isHeardLate) await mainButton(tab);
    await Promise.all([first, tap(tab, print, start + 0.2)]);
    await sleep(5000);
    assert.deepEqual(await tab.texts(".desk h2"), ["Pass to The Comet"], `heard late: ${isHeardLate}`);

    await tab.send("Emulation.setCPUThrottlingRate", { rate: 1 });
    await showCards(tab);
    assert.equal((await tab.texts(".hand .truth"))[0], "Puddle Swallows Bicycle");
  }

  // The answer takes two seconds to draw, so a tap half a second after that is still too soon.
  const print = await mainButton(tab);
  await tab.run(() => {
    const dawdle = () => { for (const end = performance.now() + 2000; performance.now() < end; ); };
    addEventListener("click", () => requestAnimationFrame(dawdle), { once: true });
  });
  const start = Date.now() / 1000;
  await Promise.all([tap(tab, print, start), sleep(2500)]);
  await tap(tab, print, start + 2.5);
  await sleep(2000);
  assert.deepEqual(await tab.texts(".desk h2"), ["Pass to The Lantern"]);
});
