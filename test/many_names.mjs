#!/usr/bin/env node
// Selecting, and closing the selection, each take a few seconds at most with 10,000 names.
import assert from "node:assert/strict";
import { withPage } from "./support/chromium.mjs";

// They take about two. This leaves room for a slow machine, since a freeze lasts for minutes.
const mostSeconds = 12;

const lines = (count, line) => Array.from({ length: count }, (_, i) => line(i)).join("\n");

// The names are accession numbers, and each sequence has `each` of them as its matches.
function survey({ each = 5, score = () => 100, classification = "Salmo;Salmo trutta" }) {
  return {
    classification,
    matches: lines(10_000, i => `q${Math.floor(i / each)},MN${i}.1,${score(i)}`),
    counts: `id,River\n${lines(10_000 / each, i => `q${i},50`)}`,
  };
}

await withPage(1440, 900, async page => {
  async function open(shape) {
    await page.run(source => localStorage.setItem("source", source), JSON.stringify(survey(shape)));
    await page.visit();
    await page.painted();
  }

  // Clicks, and checks what the selection then says, which is null if there's none.
  async function press(selector, summary) {
    const timer = setTimeout(() => assert.fail(`${selector} took over ${mostSeconds} s`), mostSeconds * 1000);
    await page.click(await page.middleOf(selector));
    await page.painted();
    clearTimeout(timer);
    assert.equal(await page.run(() => document.querySelector(".summary")?.textContent ?? null), summary);
  }

  const allLife = "[aria-label='Still ambiguous'] button", close = "[aria-label='Close']";

  await open({});
  await press(allLife, "100,000 reads settled here.");
  await press(close, null);

  // Every name is in a genus, and the genera are all under the root.
  await open({ classification: lines(10_000, i => `Genus${i % 5000};MN${i}.1`) });
  await press(allLife, "100,000 reads settled here.");
  await press(close, null);

  // Only 80 names are close, but they're at the far ends of the tree.
  await open({ score: i => (i < 40 || i >= 9960 ? 100 : 50) });
  await press(allLife, "800 reads settled here.");
  await press(close, null);

  // One sequence has all the names, and is selected too.
  await open({ each: 10_000 });
  await press(allLife, "50 reads settled here.");
  await press("[aria-label='Sequences here'] button", "Settles at All life");
  await press(close, null);

  // The names are in one genus, which is zoomed in on and ruled out. That dots its channels.
  await open({ classification: lines(10_000, i => `Salmo;MN${i}.1`) });
  await press("[aria-label='Still ambiguous'] button", "100,000 reads settled here.");
  await press("#move + button", "100,000 reads settled here.");
  await press("[aria-label='Rule out Salmo']", "0 reads settled here.");
  await press(".station.fork .joint", "0 reads settled here.");
  await press(close, null);
});
