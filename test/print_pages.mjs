#!/usr/bin/env node
// "Print all pages" prints every page of the chosen sheet as the screen shows it, in reading order and at
// true size, and nothing else. This reads them back from Chromium's PDF.
import assert from "node:assert/strict";
import { pagesOf } from "./support/pdf.mjs";
import { withStandIn } from "./support/printing.mjs";

const isNear = (found, wanted, leeway) => wanted.every((length, i) => Math.abs(found[i] - length) <= leeway);

async function expectPagesAsOnScreen({ choose, drawn, isSame }) {
  const sent = printout.pages();
  for (const image of sent.toReversed()) {
    const shown = sent.length > 1 ? await choose(image.alt) : document.querySelector("#proof");
    await drawn();
    if (!isSame(image, shown, 840, 594)) throw new Error(`${image.alt} isn't what the screen shows`);
  }
}

await withStandIn(async ({ run, script, dialog, ownPdf }) => {
  // Returns the number of pages that were ready when the dialog opened.
  async function printAll(...labels) {
    await script.clickAll(...labels, "Print all pages");
    const [ready] = await dialog.opened();
    await run(expectPagesAsOnScreen);
    return ready.length;
  }

  await script.clickAll("Print", "A3", "Sideways");
  await script.enterWidth(600);
  assert.equal(await printAll("Pink sheet", "Plain black, to make a stencil"), 6);
  const pages = pagesOf(await ownPdf());
  assert.deepEqual(pages.map((page) => page.words.join(" ")), ["A1", "A2", "B1", "B2", "C1", "C2"].map((name) => `${name} Pink`));
  for (const page of pages) {
    // Chromium rounds a page's size a little, but what's on it has to be true.
    assert.ok(isNear(page.size, [420, 297], 0.3), `A page is ${page.size}`);
    for (const cropMark of [[59.9, 48.1, 0.2, 6], [359.9, 242.8, 0.2, 6]]) {
      assert.ok(page.boxes.some((box) => isNear(box, cropMark, 0.01)), `There's no crop mark at ${cropMark}`);
    }
  }

  await script.clickAll("Both inks", "Border", "Fit");
  for (const [paper, ...size] of [["A4", 210, 297], ["A3", 297, 420], ["Letter", 215.9, 279.4], ["Tabloid", 279.4, 431.8]]) {
    for (const [way, wanted] of [["Upright", size], ["Sideways", size.toReversed()]]) {
      assert.equal(await printAll(paper, way), 1);
      const pdf = await ownPdf();
      const [page, ...others] = pagesOf(pdf);
      assert.ok(!pdf.includes("/Subtype /Image"), "The grain was printed as a bitmap");
      assert.ok(others.length === 0 && isNear(page.size, wanted, 0.3), `${paper} ${way}: the first of ${others.length + 1} is ${page.size}`);
      assert.ok(page.boxes.some((box) => isNear(box, [0, 0, ...wanted], 0.01)), `${paper} ${way} isn't at true size`);
      assert.deepEqual(page.words, ["A1", "Pink", "A1", "Blue"]);
    }
  }
});
