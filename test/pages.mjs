#!/usr/bin/env node
// Reads downloaded pages pixel by pixel: their size, their bleed and how they join.
import assert from "node:assert/strict";
import { inOneTab } from "./support/chromium.mjs";
import { addTools } from "./support/paper.mjs";

async function sizes({ click, choose, download, imageOf, sizeOnPaper, isSame }) {
  const found = [];
  for (const labels of [["Weighing", "Sideways", "A3"], ["Pendant", "Upright", "Letter"]]) {
    for (const label of labels.slice(0, 2)) await click(label);
    const shown = await choose(labels[2]);
    const name = `${labels[0].toLowerCase()}-A1`;
    const file = await download(`feathers-${name}.png`);
    const [png, svg] = [await imageOf(file), await tools.svg(name)];
    const size = [png.naturalWidth, png.naturalHeight];
    const isShown = isSame(png, shown, ...size) && isSame(await imageOf(svg.file), shown, ...size);
    found.push({ size, mm: await sizeOnPaper(file), tile: tools.tile(svg), bareEdge: tools.bareEdge(svg), isShown });
  }
  return found;
}

// Cuts each page at its crop marks, and compares it and its bleed with that part of Picture only.
// For a bleed that's past a joining edge, that's the part at the opposite edge.
async function joins({ click, slide, enterWidth, download, imageOf }, { layout, labels, width, sliders, joinsAcross, joinsDown }) {
  await click(layout);
  for (const [label, value] of Object.entries(sliders)) await slide(label, value);
  await click("Picture only");
  const whole = await (await download(`feathers-${layout.toLowerCase()}.svg`)).text();
  for (const label of labels) await click(label);
  await enterWidth(width);
  const height = Math.round(10 * document.querySelector(".caption").textContent.match(/× ([\d.]+) mm/)[1]);
  const sized = whole.replace(/width="[^"]*mm" height="[^"]*mm"/, `width="${10 * width}" height="${height}"`);
  const picture = tools.draw(await imageOf(sized), 10 * width, height);

  const found = { wrong: 0, askew: 0, pages: 0 };
  let [x, y, tile] = [0, 0];
  for (const { textContent: name } of document.querySelectorAll(".map button")) {
    if (tile) [x, y] = name.slice(1) === "1" ? [0, y + tile.height] : [x + tile.width, y];
    await tools.show(name);
    const page = await tools.svg(`${layout.toLowerCase()}-${name}`);
    tile = tools.tile(page);
    for (const [dx, across] of [[-30, 30], [0, tile.width], [tile.width, 30]]) {
      for (const [dy, down] of [[-30, 30], [0, tile.height], [tile.height, 30]]) {
        const [left, top] = [(x + dx + picture.width) % picture.width, (y + dy + height) % height];
        if ((left !== x + dx && !joinsAcross) || (top !== y + dy && !joinsDown)) continue;
        const wanted = tools.cut(picture, left, top, across, down);
        found.wrong += tools.mismatch(tools.cut(page, tile.left + dx, tile.top + dy, across, down), wanted);
        if (dx === 0 && dy === 0) found.askew += tools.mismatch(tools.cut(page, tile.left + 1, tile.top, across, down), wanted);
      }
    }
    found.pages++;
  }
  return { wrong: found.wrong, pages: found.pages, size: [x + tile.width, y + tile.height], noticesAskew: found.askew > 100 };
}

await inOneTab(async (run) => {
  await run(addTools);
  await run(async ({ click }) => (await click("Print"), await click("A4")));
  assert.deepEqual(await run(sizes), [
    { size: [4200, 2970], mm: [420, 297], tile: { left: 210, top: 152, width: 3780, height: 2666 }, bareEdge: 57, isShown: true },
    { size: [2159, 2794], mm: [215.9, 279.4], tile: { left: 154, top: 710, width: 1850, height: 1374 }, bareEdge: 59, isShown: true },
  ]);

  const sliders = { Grain: 0, "Off register": 100 };
  for (const [trial, pages, size] of [
    [{ layout: "Garlands", labels: ["A3", "Sideways"], width: 600, sliders, joinsAcross: true, joinsDown: true }, 6, [6000, 5451]],
    [{ layout: "Border", labels: ["A4", "Sideways"], width: 802, sliders, joinsAcross: true }, 8, [8020, 2022]],
    [{ layout: "Collar", labels: ["Letter", "Upright"], width: 377, sliders }, 6, [3770, 3523]],
    [{ layout: "Garlands", labels: ["A4", "Upright"], width: 420, sliders: { Grain: 100 }, joinsAcross: true, joinsDown: true }, 6, [4200, 3816]],
    [{ layout: "Garlands", labels: ["A4", "Upright"], width: 50, sliders: { ...sliders, Repeats: 5 }, joinsAcross: true, joinsDown: true }, 1, [500, 364]],
  ]) {
    assert.deepEqual(await run(joins, trial), { wrong: 0, pages, size, noticesAskew: true }, JSON.stringify(trial));
  }
});
