#!/usr/bin/env node
// Crowds an ornament until its fittings lie across its hearts and plumes, and checks that each
// stencil is still solid black wherever a heart or a plume is.
import assert from "node:assert/strict";
import { inPage } from "./support/chromium.mjs";

const found = await inPage(async ({ click, slide, choose, download, imageOf, pixels }) => {
  // Only hearts and plumes are drawn in whole steps of the grid.
  const onlyLoads = (svg) => svg.replace(/<path d=["'](?!M-?\d+,-?\d+l )[^>]*\/>/g, "");

  await click("Hang");
  for (let beam = 2; beam <= 4; beam++) await click("Hang it from a larger beam");

  // Hearts may cross plumes, so these let the great plume come in over the lower beams.
  for (const beam of [2, 3]) {
    const answers = document.querySelectorAll(`[aria-label="Beam ${beam}"] button`);
    [...answers].find((button) => button.textContent.trim() === "Heart").click();
  }

  await slide("Closeness", 100);
  await choose("Print");
  await slide("Overlap", 100);
  await choose("Face alternate ways");
  await choose("Blue sheet");
  await choose("Plain black, to make a stencil");

  const found = {};
  for (const layout of ["Weighing", "Pendant", "Border", "Collar", "Garlands"]) {
    await choose(layout);
    for (const ink of ["Pink", "Blue"]) {
      await choose(`${ink} sheet`);
      const svg = await (await download(`feathers-${layout}-${ink}-stencil.svg`.toLowerCase())).text();
      const stencil = pixels(await imageOf(svg), 2800, 2000);
      const loads = pixels(await imageOf(onlyLoads(svg)), 2800, 2000);
      const counts = (found[`${layout}, ${ink}`] = { weighed: 0, wiped: 0, fittings: 0 });
      for (let i = 0; i < loads.length; i += 4) {
        if (loads[i] < 128) counts.weighed++;
        if (stencil[i] > loads[i] + 4) counts.wiped++;
        if (stencil[i] < loads[i] - 128) counts.fittings++;
      }
    }
  }
  return found;
});

console.table(found);
for (const [sheet, { weighed, wiped, fittings }] of Object.entries(found)) {
  assert.ok(weighed > 10_000 && fittings > 10_000, `${sheet}: the loads weren't told from the fittings`);
  assert.equal(wiped, 0, `${sheet}: some ink that was weighed has been wiped out`);
}
