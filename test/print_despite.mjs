#!/usr/bin/env node
// Works every control in turn while "Print all pages" is busy, by script, mouse, finger and keys.
// Whatever is changed, one dialog opens, on the pages that were on the screen at the last press.
import assert from "node:assert/strict";
import { inOneTab } from "./support/chromium.mjs";
import { watchDialogs } from "./support/dialogs.mjs";
import { pagesOf } from "./support/pdf.mjs";
import { personAt } from "./support/person.mjs";

// Sets up a border on two pink pages, and returns the label of every control that's then on the page.
async function twoPages({ clickAtOnce, slide, enterWidth }) {
  for (const label of ["Print", "Pattern book", "A fresh heart", "Border", "A4", "Upright", "Pink sheet"]) await clickAtOnce(label);
  if (document.querySelector("label:has(+ .downloads) :checked")) await clickAtOnce("Plain black, to make a stencil");

  // A page with no grain is quicker to draw.
  await slide("Grain", 0);
  await enterWidth(300);
  return [...document.querySelectorAll("button, label")].map((control) => control.ariaLabel ?? control.textContent.trim());
}

async function pagesOnScreen({ clickAtOnce, drawn, fileOf }) {
  const files = [];
  for (const page of document.querySelectorAll(".map button")) {
    await clickAtOnce(page.ariaLabel);
    await drawn();
    files.push(await fileOf(document.querySelector("#proof")));
  }
  return files;
}

// Works one control during the wait. If that leaves the button there, it may be pressed again.
async function printDespite(tools, [label, mayPressAgain]) {
  const { controls, clickAtOnce, slide, enterWidth } = tools;
  let isPressedAgain;
  const dialogs = await printWhile(tools, async () => {
    const { control } = controls(label)[0];
    if (control?.type === "range") await slide(label, +control.value + 1);
    else if (label === "Width") await enterWidth(400);
    else for (const each of label === "Pattern book" ? [label, "Lace for lace"] : [label]) await clickAtOnce(each);
    isPressedAgain = mayPressAgain && controls("Print all pages").length > 0;
    if (isPressedAgain) await clickAtOnce("Print all pages");
  });
  return { dialogs, isPressedAgain };
}

// The same, by a person who uses one of "click", "tap" and "operate" throughout.
async function printByHandDespite(run, person, way, [label, mayPressAgain]) {
  const work = person[way];
  await run(() => holdLastPage());
  await work("Print all pages");
  if (label === "Width") await person.enterWidth(400);
  else for (const each of label === "Pattern book" ? [label, "Lace for lace"] : [label]) await work(each);
  const isPressedAgain = mayPressAgain && (await run(({ controls }) => controls("Print all pages").length > 0));
  if (isPressedAgain) await work("Print all pages");
  return { dialogs: await run(() => dialogsOpened()), isPressedAgain };
}

const spoilersBy = (way) => inOneTab(async (run, command) => {
  await run(watchDialogs);
  const labels = await run(twoPages);
  const atFirst = await run(pagesOnScreen);
  assert.ok(labels.length > 30 && atFirst.length === 2);
  const person = personAt(run, command);
  const print = (attempt) => (way === "script" ? run(printDespite, attempt) : printByHandDespite(run, person, way, attempt));
  const spoilers = [];
  for (const [i, label] of labels.entries()) {
    for (const mayPressAgain of i % 3 === 0 ? [false, true] : [false]) {
      await run(twoPages);
      const { dialogs, isPressedAgain } = await print([label, mayPressAgain]);
      const wanted = isPressedAgain ? await run(pagesOnScreen) : atFirst;
      if (JSON.stringify(dialogs) !== JSON.stringify([wanted])) spoilers.push(`${label} by ${way}${isPressedAgain ? " and a second press" : ""}`);
    }
  }
  return spoilers;
});

const spoilers = await Promise.all(["script", "click", "tap", "operate"].map(spoilersBy));
assert.deepEqual(spoilers.flat(), [], "These spoil the printing");

// Pages that have left the screen are all that's printed, and they go when the dialog closes.
await inOneTab(async (run, command) => {
  await run(watchDialogs);
  for (const label of ["Blue sheet", "Comb"]) {
    await run(twoPages);
    await run(printDespite, [label, false]);
    const { data } = await command("Page.printToPDF", { preferCSSPageSize: true });
    assert.deepEqual(pagesOf(Buffer.from(data, "base64")).map((page) => page.words.join(" ")), ["A1 Pink", "A2 Pink"]);
    await run(({ until }) => until(() => !document.querySelector(".printout"), "the pages to go"));
  }
});
