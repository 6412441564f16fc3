#!/usr/bin/env node
// Compares both downloads with the page's image, pixel by pixel, for every sheet of every layout.
// The two must also be the same size on paper.
import assert from "node:assert/strict";
import { inPage } from "./support/chromium.mjs";

const found = await inPage(async ({ clickAtOnce, choose, downloaded, imageOf, sizeOnPaper, isSame, openSample }) => {
  const stencil = "Plain black, to make a stencil";
  const found = {};

  async function askForBoth() {
    for (const label of ["Download PNG", "Download SVG"]) await clickAtOnce(label);
  }

  async function compare(title, name, shown) {
    const file = await downloaded(`feathers-${name}.png`);
    const png = await imageOf(file);
    const svg = await (await downloaded(`feathers-${name}.svg`)).text();
    const [width, height] = svg.match(/viewBox="0 0 (\d+) (\d+)"/).slice(1).map(Number);
    const mm = svg.match(/width="([\d.]+)mm" height="([\d.]+)mm"/).slice(1).map(Number);
    found[title] = {
      size: png.naturalWidth === width && png.naturalHeight === height,
      onPaper: String(await sizeOnPaper(file)) === String(mm),
      png: isSame(png, shown, width, height),
      svg: isSame(await imageOf(svg), shown, width / 3, Math.ceil(height / 3)),
    };
  }

  // The downloads are asked for straight after the change, before the browser has drawn it.
  async function changeAndDownload(label, name) {
    await compare(`${label}: ${name}`, name, await choose(label, askForBoth));
  }

  await openSample("The long procession");
  await choose("Print");
  for (const layout of ["Weighing", "Pendant", "Collar", "Garlands", "Border"]) {
    const name = layout.toLowerCase();
    await changeAndDownload(layout, name);
    await changeAndDownload("Pink sheet", `${name}-pink`);
    await changeAndDownload(stencil, `${name}-pink-stencil`);
    await changeAndDownload("Blue sheet", `${name}-blue-stencil`);
    await changeAndDownload(stencil, `${name}-blue`);
    await choose("Both inks");
  }

  // This changes the ornament itself.
  await openSample("Two peacocks");
  await changeAndDownload("Undo", "border");

  // A second change, while the PNG still waits for the first to be drawn, mustn't spoil it.
  const pink = (await choose("Pink sheet")).cloneNode();
  await pink.decode();
  for (const next of ["Blue sheet", "Shape"]) {
    await choose("Both inks");
    for (const label of ["Pink sheet", "Download PNG", "Download SVG", next]) await clickAtOnce(label);
    await compare(`Overtaken by ${next}`, "border-pink", pink);
  }

  return found;
});

console.table(found);
for (const [title, checks] of Object.entries(found)) {
  assert.deepEqual(checks, { size: true, onPaper: true, png: true, svg: true }, `${title}: this isn't what the page shows`);
}
