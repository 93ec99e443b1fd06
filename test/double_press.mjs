#!/usr/bin/env node
// Closes a dialog over a slider by a double tap, and by a double click that's slower than usual.
import assert from "node:assert/strict";
import { setTimeout as sleep } from "node:timers/promises";
import { withPage } from "./support/chromium.mjs";

await withPage(1600, 1500, async page => {
  const slider = await page.middleOf("[aria-label='Minimum reads slider']");
  const minimum = () => page.run(() => document.querySelector("[aria-label='Minimum reads']").value);
  const isOpen = () => page.run(() => document.querySelector("dialog[open]") !== null);

  // Each press after the first waits a second, as it would for a page that's reading a large survey.
  async function closeBy(first, second) {
    await page.click(await page.middleOf("[aria-label='Your decisions'] button"));
    await sleep(1000);
    assert.ok(await isOpen());
    await first();
    await sleep(1000);
    assert.ok(!(await isOpen()));
    await second();
    await page.painted();
    assert.equal(await minimum(), "10");
  }

  async function tap(timestamp) {
    await page.send("Input.dispatchTouchEvent", { type: "touchStart", touchPoints: [slider], timestamp });
    await page.send("Input.dispatchTouchEvent", { type: "touchEnd", touchPoints: [], timestamp: timestamp + 0.05 });
  }

  await closeBy(() => page.click(slider), () => page.click(slider, 2));

  // Stet by itself would let the second click through to a select.
  const select = await page.middleOf("[aria-label='Samples shown']");
  await page.run(() => document.querySelector("select").addEventListener("click", () => window.wasClicked = true));
  await closeBy(() => page.click(select), () => page.click(select, 2));
  assert.equal(await page.run(() => window.wasClicked), undefined);

  let began;
  await closeBy(() => tap(began = Date.now() / 1000), () => tap(began + 0.2));

  await tap(Date.now() / 1000);
  await page.painted();
  assert.equal(await minimum(), "100", "a separate tap moves the slider");
});
