#!/usr/bin/env node
// Reads the size of a fresh heart's PNGs, in pixels and on paper.
import assert from "node:assert/strict";
import { inPage } from "./support/chromium.mjs";

const found = await inPage(async ({ click, enterWidth, download, imageOf, sizeOnPaper }) => {
  const found = {};
  async function measure(name) {
    const png = await download(`feathers-${name}.png`);
    const image = await imageOf(png);
    found[name] = { pixels: [image.naturalWidth, image.naturalHeight], mm: await sizeOnPaper(png) };
  }

  for (const [name, ...labels] of [
    ["weighing", "Print", "Weighing"],
    ["border", "Border"],
    ["border-pink", "Pink sheet"],
    ["border-blue-stencil", "Blue sheet", "Plain black, to make a stencil"],
  ]) {
    for (const label of labels) await click(label);
    await measure(name);
  }

  for (const label of ["Collar", "Tabloid", "Sideways"]) await click(label);
  await enterWidth("1,000");
  await click("Page D3");
  await measure("collar-blue-stencil-D3");
  return found;
});

const border = { pixels: [4200, 1059], mm: [420, 105.9] };
assert.deepEqual(found, {
  weighing: { pixels: [4200, 2962], mm: [420, 296.2] },
  border,
  "border-pink": border,
  "border-blue-stencil": border,
  "collar-blue-stencil-D3": { pixels: [4318, 2794], mm: [431.8, 279.4] },
});
