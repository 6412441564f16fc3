#!/usr/bin/env node
// The dialog gets the pages as they were at the last press, as in print_last_press.mjs. Here the change
// comes when some of a wall's 45 pages have been drawn, and some haven't.
import assert from "node:assert/strict";
import { wallPages, withStandIn } from "./support/printing.mjs";

const halfDrawnWallBy = (way) => async (tab) => {
  const { run, dialog, widen, printWhile, printWallWhile, noticesSeen } = tab;
  const by = tab[way];
  if (way === "person") await widen();
  async function expectWall(ink, when) {
    assert.deepEqual(await dialog.opened(), [wallPages(ink)], `By ${way}, no one dialog had the pages after ${when}`);
    assert.deepEqual(await noticesSeen(), []);

    // The script's next press comes with no word that this dialog has closed.
    if (way === "person") await dialog.close();
  }

  // The screen goes on to the blue sheet, and so does the next press.
  await printWallWhile(() => by.click("Blue sheet"), { by });
  await expectWall("Pink", "Blue sheet");
  assert.match(await run(async ({ drawn, fileOf }) => (await drawn(), fileOf(document.querySelector("#proof")))), />Blue</);
  await printWhile(null, by.click);
  await expectWall("Blue", "the next press");

  for (const label of way === "person" ? ["Fit", "A3", "Sideways", "Border"] : ["Fit"]) {
    await printWallWhile(() => by.click(label), { by });
    await expectWall("Pink", label);
  }

  await printWallWhile(() => by.clickAll("Blue sheet", "Print all pages"), { by });
  await expectWall("Blue", "a second press");
};

await Promise.all(["script", "person"].map(halfDrawnWallBy).map(withStandIn));
