#!/usr/bin/env node
// Asks for one sheet after another without waiting. Each request must get a file of its own sheet.
import assert from "node:assert/strict";
import { inPage } from "./support/chromium.mjs";

const stencil = "Plain black, to make a stencil";

// Each control, and the sheet that it leads to.
const burst = [
  ["Border", "border"],
  ["Pink sheet", "border-pink"],
  [stencil, "border-pink-stencil"],
  ["Blue sheet", "border-blue-stencil"],
  [stencil, "border-blue"],
  ["Pendant", "pendant-blue"],
  ["Both inks", "pendant"],
];

const wrong = await inPage(async ({ clickAtOnce, choose, downloaded, imageOf, isSame }, burst) => {
  await choose("Print");
  for (const [control] of burst) {
    for (const label of [control, "Download PNG"]) await clickAtOnce(label);
  }

  const pngs = [];
  for (const [, name] of burst) pngs.push(await imageOf(await downloaded(`feathers-${name}.png`)));

  const wrong = [];
  for (const [i, [control, name]] of burst.entries()) {
    const [png, shown] = [pngs[i], await choose(control)];
    const height = (png.naturalHeight * shown.naturalWidth) / png.naturalWidth;
    const isAlike = isSame(png, shown, png.naturalWidth, png.naturalHeight);
    if (!isAlike || Math.abs(height - shown.naturalHeight) > 1) wrong.push(name);
  }
  return wrong;
}, burst);

assert.deepEqual(wrong, [], "These PNGs aren't the sheets that were asked for");
