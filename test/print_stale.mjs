#!/usr/bin/env node
// Reads what the browser's own Print gives after "Print all pages". It mustn't be pages that the screen
// has moved on from.
import assert from "node:assert/strict";
import { setTimeout as sleep } from "node:timers/promises";
import { inOneTab } from "./support/chromium.mjs";
import { watchDialogs } from "./support/dialogs.mjs";
import { pagesOf } from "./support/pdf.mjs";
import { personAt } from "./support/person.mjs";

await inOneTab(async (run, command) => {
  await command("Emulation.setDeviceMetricsOverride", { width: 1440, height: 900, deviceScaleFactor: 1, mobile: false });
  await run(watchDialogs);
  const { click, clickAll, drag, enterWidth } = personAt(run, command);

  async function ownPrint() {
    const { data } = await command("Page.printToPDF", { preferCSSPageSize: true });
    return pagesOf(Buffer.from(data, "base64")).map((page) => page.words.join(" "));
  }

  async function printWall(...meanwhile) {
    await clickAll("Print", "Pattern book", "A fresh heart", "A4", "Pink sheet");
    await enterWidth(2000);
    await run(() => holdLastPage());
    await click("Print all pages");
    await sleep(300);
    await clickAll(...meanwhile);
    if ((await run(() => dialogsOpened())).length > 0) await run(() => closeDialog());
  }

  // The sheets that each screen takes if the button has never been pressed.
  const sheets = {};
  for (const labels of [["Shape"], ["Comb"], ["Print", "Border"]]) {
    await clickAll(...labels);
    sheets[labels.at(-1)] = (await ownPrint()).length;
  }

  await printWall("Comb");
  await click("Shape");
  await (await drag("Size", 80, 3)).heard;
  assert.equal((await ownPrint()).length, sheets.Shape, "Old pages are printed after Comb");

  await printWall("Picture only");
  await click("Border");
  assert.equal((await ownPrint()).length, sheets.Border, "Old pages are printed after Picture only");

  await printWall();
  assert.deepEqual(await ownPrint(), [..."ABCDE"].flatMap((row) => [..."123456789"].map((column) => `${row}${column} Pink`)));
  await click("Comb");
  assert.equal((await ownPrint()).length, sheets.Comb, "Old pages are printed after a quiet wait");
});

// However the screen moves on, in the wait or after it, any pages that are left are those that it shows.
await inOneTab(async (run, command) => {
  await run(watchDialogs);
  const { click, clickAll } = personAt(run, command);
  const onScreen = () => run(() => [document.querySelector("#proof")?.alt, document.querySelector(".caption")?.textContent].join());
  const stale = [];
  for (const meanwhile of [[], ["Blue sheet"], ["Comb"], ["Picture only"], ["Comb", "Print"]]) {
    for (const later of [[], ["Hang"], ["Print"], ["Print", "Pendant"]]) {
      // A browser may never say that its dialog has closed, and then only the next click shows it.
      for (const isCloseHeard of later.length > 0 ? [true, false] : [true]) {
        await clickAll("Print", "Border", "A4", "Pink sheet");
        const atPress = await onScreen();
        await run(() => holdLastPage());
        await clickAll("Print all pages", ...meanwhile);
        if ((await run(() => dialogsOpened())).length > 0 && isCloseHeard) await run(() => closeDialog());
        await clickAll(...later);
        const hasPages = await run(() => document.querySelector(".printout") !== null);
        if (hasPages && (await onScreen()) !== atPress) stale.push([...meanwhile, isCloseHeard ? "close" : "close unheard", ...later].join(", "));
      }
    }
  }
  assert.deepEqual(stale, [], "These leave old pages behind");
});
