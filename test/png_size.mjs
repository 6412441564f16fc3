#!/usr/bin/env node
// Reads the size of a fresh heart's PNGs, in pixels and on paper.
import assert from "node:assert/strict";
import { inPage } from "./support/chromium.mjs";

const found = await inPage(async ({ click, download, imageOf, sizeOnPaper }) => {
  const found = {};
  for (const [name, ...labels] of [
    ["weighing", "Print", "Weighing"],
    ["border", "Border"],
    ["border-pink", "Pink sheet"],
    ["border-blue-stencil", "Blue sheet", "Plain black, to make a stencil"],
  ]) {
    for (const label of labels) await click(label);
    const png = await download(`feathers-${name}.png`);
    const image = await imageOf(png);
    found[name] = { pixels: [image.naturalWidth, image.naturalHeight], mm: await sizeOnPaper(png) };
  }
  return found;
});

const border = { pixels: [4200, 1059], mm: [420, 105.9] };
assert.deepEqual(found, {
  weighing: { pixels: [4200, 2962], mm: [420, 296.2] },
  border,
  "border-pink": border,
  "border-blue-stencil": border,
});
