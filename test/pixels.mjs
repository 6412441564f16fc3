#!/usr/bin/env node
// Checks the prints of the built site pixel by pixel, under its real content policy.
import assert from "node:assert/strict";
import { inPage } from "./support/chromium.mjs";

const found = await inPage(async ({ choose, download, imageOf, pixels, misses }) => {
  // If a sheet looks the same when it's rolled halfway round, its edges join as its middle does.
  // The leeway is for antialiasing, which differs a little from one copy to the next.
  function seams(values, width) {
    const row = 4 * width;
    return {
      across: misses(values, (i) => values[i - (i % row) + ((i + row / 2) % row)], 80),
      down: misses(values, (i) => values[(i + values.length / 2) % values.length], 80),
    };
  }

  const found = {};
  await choose("Print");
  for (const layout of ["Border", "Garlands"]) {
    const proof = await choose(layout);
    const png = await imageOf(await download(`feathers-${layout.toLowerCase()}.png`));
    const svg = await imageOf(await download(`feathers-${layout.toLowerCase()}.svg`));
    const size = [png.naturalWidth, png.naturalHeight];
    const shown = pixels(proof, ...size);
    found[layout] = {
      png: misses(pixels(png, ...size), (i) => shown[i], 0),
      svg: misses(pixels(svg, ...size), (i) => shown[i], 0),
      ...seams(shown, size[0]),
    };
  }

  const print = pixels(await choose("Weighing"), 1400, 1000);
  const pink = pixels(await choose("Pink sheet"), 1400, 1000);
  const blue = pixels(await choose("Blue sheet"), 1400, 1000);
  const paper = print.slice(0, 4);
  found.overprint = misses(print, (i) => (paper[i % 4] * pink[i] * blue[i]) / 255 / 255, 4);
  found.violet = print.filter((red, i) => i % 4 === 0 && red < 70 && print[i + 1] < 40).length;
  return found;
});

console.log(found);
for (const layout of ["Border", "Garlands"]) {
  assert.equal(found[layout].svg, 0, `${layout}: the SVG isn't what the page shows`);
  assert.equal(found[layout].png, 0, `${layout}: the PNG isn't what the page shows`);
  assert.equal(found[layout].across, 0, `${layout}: the ends don't join`);
}

assert.equal(found.Garlands.down, 0, "Garlands: the top and bottom don't join");
assert.ok(found.Border.down > 10_000, "A border doesn't repeat downward, so the check should notice");
assert.equal(found.overprint, 0, "The two inks' sheets don't add up to the print");
assert.ok(found.violet > 20_000, "The inks should make violet where they cross");
