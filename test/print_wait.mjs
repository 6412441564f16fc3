#!/usr/bin/env node
// Changes things while "Print all pages" is busy, and reads the pages that the dialog gets.
import assert from "node:assert/strict";
import { inOneTab } from "./support/chromium.mjs";
import { watchDialogs } from "./support/dialogs.mjs";

// What's written in the margins of each page, in each dialog.
async function wordsPrinted(tools, [before, meanwhile]) {
  for (const label of before) await tools.click(label);
  await tools.enterWidth(2000);
  const dialogs = await printWhile(tools, async () => {
    await new Promise((resolve) => setTimeout(resolve, 300));
    for (const label of meanwhile) await tools.clickAtOnce(label);
  });
  return dialogs.map((files) => files.map((file) => [...file.matchAll(/>(\w+)<\/text>/g)].map((found) => found[1]).join(" ")));
}

await inOneTab(async (run) => {
  await run(watchDialogs);

  const pagesIn = (ink) => [..."ABCDE"].flatMap((row) => [..."123456789"].map((column) => `${row}${column} ${ink}`));
  assert.deepEqual(await run(wordsPrinted, [["Print", "A4", "Pink sheet"], ["Blue sheet"]]), [pagesIn("Pink")]);
  assert.match(await run(async ({ drawn, fileOf }) => (await drawn(), fileOf(document.querySelector("#proof")))), />Blue</);
  assert.deepEqual(await run(wordsPrinted, [[], []]), [pagesIn("Blue")]);
  assert.deepEqual(await run(wordsPrinted, [["Pink sheet"], ["Fit"]]), [pagesIn("Pink")]);
  assert.deepEqual(await run(wordsPrinted, [[], ["Blue sheet", "Print all pages"]]), [pagesIn("Blue")]);
  assert.deepEqual(await run(wordsPrinted, [["Pink sheet"], ["Comb"]]), [pagesIn("Pink")]);
});
