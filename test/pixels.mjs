#!/usr/bin/env node
// Checks the prints of the built site pixel by pixel, under its real content policy.
import assert from "node:assert/strict";
import { inPage } from "./support/chromium.mjs";

const found = await inPage(async ({ choose, slide, download, imageOf, pixels, misses }) => {
  // If a sheet looks the same when it's rolled halfway round, its edges join as its middle does.
  // The leeway is for antialiasing, which differs a little from one copy to the next.
  function seams(values, width) {
    const row = 4 * width;
    return {
      across: misses(values, (i) => values[i - (i % row) + ((i + row / 2) % row)], 80),
      down: misses(values, (i) => values[(i + values.length / 2) % values.length], 80),
    };
  }

  const found = {};
  await choose("Print");
  for (const layout of ["Border", "Garlands"]) {
    const proof = await choose(layout);
    const png = await imageOf(await download(`feathers-${layout.toLowerCase()}.png`));
    const svg = await imageOf(await download(`feathers-${layout.toLowerCase()}.svg`));
    const size = [png.naturalWidth, png.naturalHeight];
    const shown = pixels(proof, ...size);
    found[layout] = {
      png: misses(pixels(png, ...size), (i) => shown[i], 0),
      svg: misses(pixels(svg, ...size), (i) => shown[i], 0),
      ...seams(shown, size[0]),
    };
  }

  const layouts = ["Weighing", "Pendant", "Border", "Collar", "Garlands"];
  const inBlack = "Plain black, to make a stencil";
  const sheet = async (label) => pixels(await choose(label), 1400, 1000);
  const paper = [253, 248, 236, 255];
  const stencils = {};
  found.sheets = {};
  for (const layout of layouts) {
    const [print, pink, blue] = [await sheet(layout), await sheet("Pink sheet"), await sheet("Blue sheet")];
    found.sheets[layout] = {
      overprint: misses(print, (i) => (paper[i % 4] * pink[i] * blue[i]) / 255 / 255, 4),
      violet: print.filter((red, i) => i % 4 === 0 && red < 70 && print[i + 1] < 40).length,
    };
    stencils[layout] = { Blue: await sheet(inBlack), Pink: await sheet("Pink sheet") };
    await choose(inBlack);
    await choose("Both inks");
  }

  // A stencil is as dark as its ink's sheet is inky, once that has no grain and is in register.
  for (const slider of ["Grain", "Off register"]) await slide(slider, 0);
  for (const [ink, channel, solid] of [["Pink", 1, 72], ["Blue", 0, 56]]) {
    await choose(`${ink} sheet`);
    for (const layout of layouts) {
      const clean = await sheet(layout);
      const gray = (i) => (i % 4 === 3 ? 255 : (255 * (clean[i - (i % 4) + channel] - solid)) / (255 - solid));
      found.sheets[layout][`stencil${ink}`] = misses(stencils[layout][ink], gray, 4);
    }
  }

  return found;
});

console.log(found);
for (const layout of ["Border", "Garlands"]) {
  assert.equal(found[layout].svg, 0, `${layout}: the SVG isn't what the page shows`);
  assert.equal(found[layout].png, 0, `${layout}: the PNG isn't what the page shows`);
  assert.equal(found[layout].across, 0, `${layout}: the ends don't join`);
}

assert.equal(found.Garlands.down, 0, "Garlands: the top and bottom don't join");
assert.ok(found.Border.down > 10_000, "A border doesn't repeat downward, so the check should notice");

for (const [layout, { overprint, stencilPink, stencilBlue }] of Object.entries(found.sheets)) {
  assert.equal(overprint, 0, `${layout}: the two inks' sheets don't add up to the print`);
  assert.equal(stencilPink + stencilBlue, 0, `${layout}: a stencil isn't its ink's sheet in black`);
}

assert.ok(found.sheets.Weighing.violet > 20_000, "The inks should make violet where they cross");
