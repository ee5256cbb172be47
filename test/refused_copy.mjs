#!/usr/bin/env node
// If the browser refuses to copy, Share shows the address, and leaves it up to be copied by hand.
import assert from "node:assert/strict";
import { setTimeout as sleep } from "node:timers/promises";
import { withTab } from "./support/chromium.mjs";

await withTab(async (tab) => {
  const address = "/?town=7&friends=comet";
  await tab.send("Browser.setPermission", { permission: { name: "clipboard-write" }, setting: "denied" });
  await tab.visit(address);
  await tab.run(() => {
    [...document.querySelectorAll("button")].find((one) => one.textContent === "Share").click();
  });
  await tab.until(() => document.querySelector(".toasts button") !== null);

  // The cross is the message's Dismiss button.
  const message = [`This town is at ${tab.origin}${address}×`];
  assert.deepEqual(await tab.texts(".toasts"), message);
  await sleep(15_000);
  assert.deepEqual(await tab.texts(".toasts"), message);
});
