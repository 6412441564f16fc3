#!/usr/bin/env node
// Prints all pages to a PDF, as the print dialog would, and reads that back.
import assert from "node:assert/strict";
import { inOneTab } from "./support/chromium.mjs";
import { pagesOf } from "./support/pdf.mjs";

const isNear = (found, wanted, leeway) => wanted.every((length, i) => Math.abs(found[i] - length) <= leeway);

// Each page that's sent has to be ready when the dialog opens, and be the one that the screen shows.
async function printAll({ until, click, choose, drawn, isSame }, labels) {
  for (const label of labels) await click(label);
  let sent;
  window.print = () => (sent = [...document.querySelectorAll(".printout img")].filter((image) => image.naturalWidth > 0));
  await click("Print all pages");
  await until(() => sent);
  for (const image of sent.length > 1 ? sent.toReversed() : sent) {
    const shown = sent.length > 1 ? await choose(image.alt) : document.querySelector("#proof");
    await drawn();
    if (!isSame(image, shown, 840, 594)) throw new Error(`${image.alt} isn't what the screen shows`);
  }
  return sent.length;
}

await inOneTab(async (run, command) => {
  async function printed() {
    const { data } = await command("Page.printToPDF", { preferCSSPageSize: true, printBackground: true });
    return Buffer.from(data, "base64");
  }

  await run(async ({ click, enterWidth }) => {
    for (const label of ["Print", "A3", "Sideways"]) await click(label);
    await enterWidth(600);
  });

  assert.equal(await run(printAll, ["Pink sheet", "Plain black, to make a stencil"]), 6);
  const pages = pagesOf(await printed());
  assert.deepEqual(pages.map((page) => page.words.join(" ")), ["A1", "A2", "B1", "B2", "C1", "C2"].map((name) => `${name} Pink`));
  for (const page of pages) {
    // Chromium rounds a page's size a little, but what's on it has to be true.
    assert.ok(isNear(page.size, [420, 297], 0.3), `A page is ${page.size}`);
    for (const cropMark of [[59.9, 48.1, 0.2, 6], [359.9, 242.8, 0.2, 6]]) {
      assert.ok(page.boxes.some((box) => isNear(box, cropMark, 0.01)), `There's no crop mark at ${cropMark}`);
    }
  }

  await run(async ({ click }) => {
    for (const label of ["Both inks", "Border", "Fit"]) await click(label);
  });

  for (const [paper, ...size] of [["A4", 210, 297], ["A3", 297, 420], ["Letter", 215.9, 279.4], ["Tabloid", 279.4, 431.8]]) {
    for (const [way, wanted] of [["Upright", size], ["Sideways", size.toReversed()]]) {
      assert.equal(await run(printAll, [paper, way]), 1);
      const pdf = await printed();
      const [page, ...others] = pagesOf(pdf);
      assert.ok(!pdf.includes("/Subtype /Image"), "The grain was printed as a bitmap");
      assert.ok(others.length === 0 && isNear(page.size, wanted, 0.3), `${paper} ${way}: the first of ${others.length + 1} is ${page.size}`);
      assert.ok(page.boxes.some((box) => isNear(box, [0, 0, ...wanted], 0.01)), `${paper} ${way} isn't at true size`);
      assert.deepEqual(page.words, ["A1", "Pink", "A1", "Blue"]);
    }
  }

  // The browser's own Print mustn't give pages that are no longer on the screen.
  for (const change of ["Pendant", "Shape"]) {
    await run(printAll, []);
    const left = await run(async ({ click }, label) => (await click(label), document.querySelectorAll(".printout").length), change);
    assert.equal(left, 0, `The pages are still there after ${change}`);
  }
});
