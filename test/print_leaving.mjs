#!/usr/bin/env node
// Leaving Print, or going back to Picture only, doesn't call off "Print all pages". The dialog still
// opens, the screen stays where it was taken, and a drag that's under way ends there.
import assert from "node:assert/strict";
import { wallPages, withChromiumDialog, withStandIn } from "./support/printing.mjs";

async function expectWall({ dialog, noticesSeen }, when) {
  assert.deepEqual(await dialog.opened(), [wallPages("Pink")], `No one dialog had the pages after ${when}`);
  assert.deepEqual(await noticesSeen(), []);
  await dialog.close();
}

async function leavingPrint(tab) {
  const { person, widen, printWallWhile, texts } = tab;
  await widen();
  for (const [step, leave, clickButton] of [
    ...["Comb", "Shape", "Pierce", "Hang"].map((step) => [step, () => person.click(step)]),
    ["Comb", () => person.tap("Comb"), person.tap],
    ["Hang", () => person.pressOn("Print", "ArrowLeft")],
    ["Comb", () => person.click("Comb"), person.operate],
  ]) {
    await printWallWhile(leave, { clickButton });
    await expectWall(tab, `${leave}, to ${step}`);
    assert.deepEqual(await texts("[role=tab][aria-selected=true]"), [step]);
  }
}

async function leavingPrintByScript(tab) {
  await tab.printWallWhile(() => tab.script.click("Comb"), { by: tab.script });
  await expectWall(tab, "a script's click on Comb");
}

async function leavingPaper(tab) {
  const { person, widen, printWallWhile, texts } = tab;
  await widen();
  for (const leave of [() => person.click("Picture only"), () => person.press("Ctrl+z").then(() => person.press("Ctrl+z"))]) {
    await printWallWhile(leave);
    await expectWall(tab, leave);
    assert.match((await texts(".caption"))[0], /^420 × 382 mm/);
  }
}

async function leavingAndComingBack(tab) {
  const { person, widen, printWallWhile } = tab;
  await widen();
  await printWallWhile(() => person.clickAll("Comb", "Print"));
  await expectWall(tab, "Comb and Print");
  await person.click("Print all pages");
  await expectWall(tab, "the next press");
}

async function inChromiumsOwnDialog({ run, person, dialog, printWallWhile }) {
  for (const label of ["Comb", "Picture only"]) {
    await printWallWhile(() => person.click(label));
    assert.equal(await dialog.cancel(), 45);
  }

  // The page never hears the end of a drag that the dialog breaks into, but mustn't go on with it.
  const heights = () => run(() => [...document.querySelectorAll(".comb, .handle")].map((circle) => circle.getAttribute("cy")));
  for (const [step, grip] of [["Comb", "#stage"], ["Shape", ".handle"]]) {
    let hand;
    await printWallWhile(async () => {
      await person.click(step);
      hand = await person.grab(grip);
      assert.notDeepEqual(await heights(), await hand.pullTo(10).then(heights), `No drag began in ${step}`);
    });
    assert.equal(await dialog.cancel(), 45);
    assert.deepEqual(await hand.hoverAt(15).then(heights), await hand.hoverAt(25).then(heights), `The drag goes on in ${step}`);
  }
}

await Promise.all([
  ...[leavingPrint, leavingPrintByScript, leavingPaper, leavingAndComingBack].map(withStandIn),
  withChromiumDialog(inChromiumsOwnDialog),
]);
