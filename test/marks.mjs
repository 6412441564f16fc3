#!/usr/bin/env node
// Reads the margins of a wall's six pages, and overprints each page's two sheets.
import assert from "node:assert/strict";
import { inOneTab } from "./support/chromium.mjs";
import { addTools } from "./support/paper.mjs";

// Compares one page's sheets, with the most grain and slip, with each other and with a clean stencil.
async function marks({ click, slide }, name) {
  const inBlack = "Plain black, to make a stencil";
  async function sheet(labels, suffix) {
    for (const label of labels) await click(label);
    return tools.svg(`garlands${suffix}-${name}`);
  }

  await tools.show(name);
  for (const slider of ["Grain", "Off register"]) await slide(slider, 0);
  const clean = await sheet(["Pink sheet"], "-pink");
  for (const slider of ["Grain", "Off register"]) await slide(slider, 100);
  const pink = await sheet([], "-pink");
  const stencils = [await sheet([inBlack], "-pink-stencil"), await sheet(["Blue sheet"], "-blue-stencil")];
  const [blue, print] = [await sheet([inBlack], "-blue"), await sheet(["Both inks"], "")];

  // The tile is 3000 by 1817, at 600 and 576.
  const found = { moved: 0, unmatched: 0, marked: 0, overprint: 0, inGap: 0, pinkName: 0, blueName: 0, namesCross: 0 };
  for (let y = 0, i = 0; y < print.height; y++) {
    for (let x = 0; x < print.width; x++, i += 4) {
      const past = Math.max(600 - x, x - 3599, 576 - y, y - 2392);
      for (const [c, cream] of [253, 248, 236].entries()) {
        const wanted = ((past <= 30 ? cream : 255) * pink.data[i + c] * blue.data[i + c]) / 255 / 255;
        if (Math.abs(print.data[i + c] - wanted) > 4) found.overprint++;
      }
      if (past <= 30) continue;
      const inks = [(255 - pink.data[i + 1]) / (255 - 72), (255 - blue.data[i]) / (255 - 56)];
      const black = stencils.map((stencil) => (255 - stencil.data[i]) / 255);
      if (past <= 34 && [...inks, ...black].some((ink) => ink > 0)) found.inGap++;
      if (pink.data[i + 1] !== clean.data[i + 1]) found.moved++;
      const isInNames = (620 < x && x < 800) || (3400 < x && x < 3580);
      if (!isInNames && [inks[1], ...black].some((ink) => Math.abs(ink - inks[0]) > 0.03)) found.unmatched++;
      if (!isInNames && black[0] === 1) found.marked++;
      if (isInNames && y > 2392) found[inks[0] && inks[1] ? "namesCross" : inks[0] ? "pinkName" : "blueName"] += inks[0] + inks[1];
    }
  }

  return {
    ...found,
    // That's the eight crop marks, and then the arms of the four crosses.
    marked: found.marked >= 8 * 120 + 4 * 196,
    pinkName: found.pinkName > 300,
    blueName: found.blueName > 300,
    hasBareEdge: [print, pink, blue, ...stencils].every((page) => tools.bareEdge(page) >= 50),
  };
}

await inOneTab(async (run) => {
  await run(addTools);
  await run(async ({ click, enterWidth }) => {
    for (const label of ["Print", "A3", "Sideways"]) await click(label);
    await enterWidth(600);
  });

  for (const name of ["A1", "A2", "B1", "B2", "C1", "C2"]) {
    const faults = { moved: 0, unmatched: 0, overprint: 0, inGap: 0, namesCross: 0 };
    assert.deepEqual(await run(marks, name), { ...faults, marked: true, pinkName: true, blueName: true, hasBareEdge: true });
  }
});
