#!/usr/bin/env node
// Prints a wall of 45 pages, and moves on during the wait, by a person's clicks, taps and keys.
import assert from "node:assert/strict";
import { setTimeout as sleep } from "node:timers/promises";
import { inOneTab } from "./support/chromium.mjs";
import { watchDialogs } from "./support/dialogs.mjs";
import { personAt } from "./support/person.mjs";

const pagesIn = (ink) => [..."ABCDE"].flatMap((row) => [..."123456789"].map((column) => `${row}${column} ${ink}`));

// What's written in the margins of each page, in each dialog.
async function wordsPrinted() {
  return (await dialogsOpened()).map((files) => files.map((file) => [...file.matchAll(/>(\w+)<\/text>/g)].map((found) => found[1]).join(" ")));
}

await inOneTab(async (run, command) => {
  await command("Emulation.setDeviceMetricsOverride", { width: 1440, height: 900, deviceScaleFactor: 1, mobile: false });
  await run(watchDialogs);
  const { click, clickAll, tap, press, pressOn, enterWidth } = personAt(run, command);
  const texts = (selector) => run((_, selector) => [...document.querySelectorAll(selector)].map((it) => it.textContent.trim()), selector);

  // The paper and the Width are the last two edits. The dialog is closed at the end.
  async function printsDespite(meanwhile, { ink = "Pink", pressButton = click } = {}) {
    await clickAll("Print", "Pattern book", "A fresh heart", "A4", "Upright", "Fit", "Picture only", "Pink sheet", "A4");
    await enterWidth(2000);
    await run(() => holdLastPage());
    await pressButton("Print all pages");
    await sleep(300);
    await meanwhile();
    assert.deepEqual(await run(wordsPrinted), [pagesIn(ink)], `No one dialog had the pages after ${meanwhile}`);
    assert.deepEqual(await texts("[data-kind]"), []);
    await run(() => closeDialog());
  }

  for (const [step, leave, pressButton] of [
    ...["Comb", "Shape", "Pierce", "Hang"].map((step) => [step, () => click(step)]),
    ["Comb", () => tap("Comb"), tap],
    ["Hang", () => pressOn("Print", "ArrowLeft")],
    ["Comb", () => click("Comb"), (label) => pressOn(label, "Enter")],
  ]) {
    await printsDespite(leave, { pressButton });
    assert.deepEqual(await texts("[role=tab][aria-selected=true]"), [step]);
  }

  for (const leavePaper of [() => click("Picture only"), () => press("Ctrl+z").then(() => press("Ctrl+z"))]) {
    await printsDespite(leavePaper);
    assert.match((await texts(".caption"))[0], /^420 × 382 mm/);
  }

  await printsDespite(() => clickAll("Comb", "Print"));
  await click("Print all pages");
  assert.deepEqual(await run(wordsPrinted), [pagesIn("Pink")]);
  await run(() => closeDialog());

  for (const label of ["Blue sheet", "Fit", "A3", "Sideways", "Border"]) await printsDespite(() => click(label));
  await printsDespite(() => clickAll("Blue sheet", "Print all pages"), { ink: "Blue" });
});
