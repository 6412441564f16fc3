#!/usr/bin/env node
// Whatever is changed while "Print all pages" is busy, one dialog opens, on all the pages of one sheet,
// as they were at the last press. This tries every control on two pages, and print_last_press_wall.mjs
// tries a few on 45. They're apart so that each takes under a minute.
import assert from "node:assert/strict";
import { withStandIn } from "./support/printing.mjs";

const labelsOnScreen = () => [...document.querySelectorAll("button, label")].map((control) => control.ariaLabel ?? control.textContent.trim());

async function pagesOnScreen({ clickAtOnce, drawn, fileOf }) {
  const files = [];
  for (const page of document.querySelectorAll(".map button")) {
    await clickAtOnce(page.ariaLabel);
    await drawn();
    files.push(await fileOf(document.querySelector("#proof")));
  }
  return files;
}

// Works one control during the wait. If that leaves the button there, it may be pressed again, and this
// returns whether it was. It all runs in the page, so the change comes before the first page is drawn.
async function printByScriptDespite({ controls, clickAtOnce, slide, enterWidth }, [label, mayPressAgain]) {
  printout.holdLastPage();
  await clickAtOnce("Print all pages");
  const { control } = controls(label)[0];
  if (control?.type === "range") await slide(label, +control.value + 1);
  else if (label === "Width") await enterWidth(400);
  else for (const each of label === "Pattern book" ? [label, "Lace for lace"] : [label]) await clickAtOnce(each);
  const isPressedAgain = mayPressAgain && controls("Print all pages").length > 0;
  if (isPressedAgain) await clickAtOnce("Print all pages");
  printout.releaseLastPage();
  return isPressedAgain;
}

// The same, by a person who uses one of "click", "tap" and "operate" throughout.
async function printByHandDespite({ run, person, printWhile }, way, [label, mayPressAgain]) {
  const work = person[way];
  let isPressedAgain;
  await printWhile(async () => {
    if (label === "Width") await person.enterWidth(400);
    else for (const each of label === "Pattern book" ? [label, "Lace for lace"] : [label]) await work(each);
    isPressedAgain = mayPressAgain && (await run(({ controls }) => controls("Print all pages").length > 0));
    if (isPressedAgain) await work("Print all pages");
  }, work);
  return isPressedAgain;
}

// Works every control in turn, and compares the dialog's files with the screen's.
const everyControlBy = (way) => async (tab) => {
  const { run, dialog, setUpBorder } = tab;
  await setUpBorder();
  const [labels, atFirst] = [await run(labelsOnScreen), await run(pagesOnScreen)];
  assert.ok(labels.length > 30 && atFirst.length === 2);
  const spoilers = [];
  for (const [i, label] of labels.entries()) {
    for (const mayPressAgain of i % 3 === 0 ? [false, true] : [false]) {
      await setUpBorder();
      const attempt = [label, mayPressAgain];
      const isPressedAgain = await (way === "script" ? run(printByScriptDespite, attempt) : printByHandDespite(tab, way, attempt));
      const dialogs = await dialog.openedFiles();
      const wanted = isPressedAgain ? await run(pagesOnScreen) : atFirst;
      if (JSON.stringify(dialogs) !== JSON.stringify([wanted])) spoilers.push(`${label}${isPressedAgain ? " and a second press" : ""}`);
    }
  }
  assert.deepEqual(spoilers, [], `By ${way}, these spoil the printing`);
};

// Pages that have left the screen are still all that's printed.
async function nothingElseIsPrinted({ run, dialog, setUpBorder, ownPrint }) {
  for (const label of ["Blue sheet", "Comb"]) {
    await setUpBorder();
    await run(printByScriptDespite, [label, false]);
    await dialog.opened();
    assert.deepEqual(await ownPrint(), ["A1 Pink", "A2 Pink"]);
  }
}

await Promise.all([...["script", "click", "tap", "operate"].map(everyControlBy), nothingElseIsPrinted].map(withStandIn));
