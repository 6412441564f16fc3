#!/usr/bin/env node
// Draws a strip along each edge of a downloaded sheet, half on the paper and half off it. Sheets
// join if what lies just past one edge is what lies just inside the opposite one.
import assert from "node:assert/strict";
import { inPage } from "./support/chromium.mjs";

// Each sample gets one trial. With --all, which slow/seams.sh passes, it gets every trial.
const found = await inPage(async ({ click, slide, openSample, download, imageOf, pixels, misses }, triesAll) => {
  async function strip(svg, left, top, width, height) {
    const view = `width="${width}" height="${height}" viewBox="${left} ${top} ${width} ${height}"`;
    const cut = svg
      .replace(/width="[^"]*mm"[^>]*viewBox="[^"]*"/, view)
      .replace("<rect width=", `<rect x="${left}" y="${top}" width=`);
    return pixels(await imageOf(cut), width, height);
  }

  // The leeway is for antialiasing, which differs a little from one copy to the next.
  async function mismatch(svg, [left, top, ...size], across, down) {
    const [first, second] = [await strip(svg, left, top, ...size), await strip(svg, left + across, top + down, ...size)];
    return misses(first, (i) => second[i], 80);
  }

  const samples = ["A fresh heart", "The feather of truth", "Two peacocks", "Lace for lace", "The long procession"];
  const trials = [
    { Overlap: 100, "Off register": 100, Grain: 100 },
    { Overlap: 100, "Off register": 0, Grain: 0 },
    { Overlap: 0, "Off register": 100, Grain: 0 },
    { Overlap: 0, "Off register": 0, Grain: 100 },
    { Overlap: 63, "Off register": 47, Grain: 0 },
  ];

  const found = [];
  await click("Print");
  for (const [s, sample] of samples.entries()) {
    await openSample(sample);
    for (const [t, trial] of trials.entries()) {
      if (t !== s && !triesAll) continue;
      const settings = { ...trial, Repeats: 1 + ((s + t) % 5) };
      await click("Border");
      await click("Face alternate ways");
      for (const [label, value] of Object.entries(settings)) await slide(label, value);
      for (const layout of ["Border", "Garlands"]) {
        await click(layout);
        const svg = await (await download(`feathers-${layout.toLowerCase()}.svg`)).text();
        const [width, height] = svg.match(/viewBox="0 0 (\d+) (\d+)"/).slice(1).map(Number);

        // The grain only runs a little way off the paper.
        const half = settings.Grain ? 8 : 150;
        const [side, top] = [[-half, 0, 2 * half, height], [0, -half, width, 2 * half]];
        found.push({
          sample,
          layout,
          ...settings,
          across: await mismatch(svg, side, width, 0),
          down: layout === "Garlands" ? await mismatch(svg, top, 0, height) : 0,
          askew: Math.round(await mismatch(svg, side, width, 2)),
        });
      }
    }
  }
  return found;
}, process.argv.includes("--all"));

console.table(found);
for (const sheet of found) {
  assert.ok(sheet.across === 0 && sheet.down === 0, `The edges don't join: ${JSON.stringify(sheet)}`);
  assert.ok(sheet.askew > 0, `A join that's 0.2 mm out should be noticed: ${JSON.stringify(sheet)}`);
}
