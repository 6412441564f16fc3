#!/usr/bin/env node
// Once the dialog has closed, or the printing is called off, the browser's own Print never gives pages
// that the screen has moved on from. Until the screen moves on, it does give them.
import assert from "node:assert/strict";
import { setTimeout as sleep } from "node:timers/promises";
import { pastPatience, wallPages, withChromiumDialog, withStandIn } from "./support/printing.mjs";

const hasPages = (run) => run(() => document.querySelector(".printout") !== null);
const pagesGo = (run) => run(({ until }) => until(() => !document.querySelector(".printout"), "the pages to go"));

async function ownPrintAfterAWall({ person, dialog, widen, printWallWhile, ownPrint }) {
  await widen();
  async function printWall(...meanwhile) {
    await printWallWhile(() => person.clickAll(...meanwhile));
    assert.equal((await dialog.opened()).length, 1);
    await dialog.close();
  }

  // The sheets that each screen takes if the button has never been pressed.
  const sheets = {};
  for (const labels of [["Shape"], ["Comb"], ["Print", "Border"]]) {
    await person.clickAll(...labels);
    sheets[labels.at(-1)] = (await ownPrint()).length;
  }

  await printWall("Comb");
  await person.click("Shape");
  await (await person.drag("Size", 80, 3)).heard;
  assert.equal((await ownPrint()).length, sheets.Shape, "Old pages are printed after Comb");

  await printWall("Picture only");
  await person.click("Border");
  assert.equal((await ownPrint()).length, sheets.Border, "Old pages are printed after Picture only");

  await printWall();
  assert.deepEqual(await ownPrint(), wallPages("Pink"));
  await person.click("Comb");
  assert.equal((await ownPrint()).length, sheets.Comb, "Old pages are printed after a quiet wait");
}

// Another page of the same sheet isn't a change. Pages that have gone don't come back with their sheet.
async function ownPrintAfterAnotherPageOrSheet({ run, person, dialog, printWhile, ownPrint }) {
  await person.clickAll("Print", "A3", "Sideways");
  await person.enterWidth(600);
  await printWhile();
  await dialog.opened();
  await dialog.close();
  await person.click("Page B2");
  const six = ["A1", "A2", "B1", "B2", "C1", "C2"].map((name) => `${name} Pink ${name} Blue`);
  assert.deepEqual(await ownPrint(), six);
  await person.clickAll("Pink sheet", "Both inks");
  assert.equal(await hasPages(run), false, "The pages are still there after another sheet");
  assert.deepEqual((await ownPrint()).filter((words) => six.includes(words)), []);
}

// However the screen moves on, in the wait or after it, any pages that are left are those that it shows.
async function everyWayOfMovingOn({ run, person, dialog, printWhile }) {
  const onScreen = () => run(() => [document.querySelector("#proof")?.alt, document.querySelector(".caption")?.textContent].join());
  const stale = [];
  for (const meanwhile of [[], ["Blue sheet"], ["Comb"], ["Picture only"], ["Comb", "Print"]]) {
    for (const later of [[], ["Hang"], ["Print"], ["Print", "Pendant"]]) {
      // A browser may never say that its dialog has closed, and then only the next click shows it.
      for (const isCloseHeard of later.length > 0 ? [true, false] : [true]) {
        await person.clickAll("Print", "Border", "A4", "Pink sheet");
        const atPress = await onScreen();
        await printWhile(() => person.clickAll(...meanwhile));
        if ((await dialog.opened()).length > 0 && isCloseHeard) await dialog.close();
        await person.clickAll(...later);
        if ((await hasPages(run)) && (await onScreen()) !== atPress) stale.push([...meanwhile, isCloseHeard ? "close" : "close unheard", ...later].join(", "));
      }
    }
  }
  assert.deepEqual(stale, [], "These leave old pages behind");
}

// A script's click sends no pointer or key, so it can't be taken for a sign that the dialog has closed.
async function movingOnByScript({ run, script, dialog, setUpBorder, printWhile, ownPrint }) {
  for (const label of ["Blue sheet", "Comb"]) {
    await setUpBorder();
    await printWhile(() => script.click(label), script.click);
    await dialog.opened();
    await ownPrint();
    await pagesGo(run);
  }

  // Here the browser says nothing at all of its dialog.
  await dialog.neverOpen();
  await script.clickAll("Print", "Pattern book", "A fresh heart", "Both inks", "Border", "Fit", "Tabloid", "Sideways");
  for (const label of ["Pendant", "Shape"]) {
    await printWhile(null, script.click);
    await run(() => printout.drawn());
    assert.equal(await hasPages(run), true);
    await run(({ click }, label) => click(label), label);
    assert.equal(await hasPages(run), false, `The pages are still there after ${label}`);
  }
}

// The browser fails the press at each of its steps, or leaves its dialog open.
const afterFault = (fault, meanwhile, arePagesKept) => async (tab) => {
  const { run, person, dialog, setUpBorder, printWhile } = tab;
  await fault?.(tab);
  await setUpBorder();
  await printWhile(() => person.clickAll(...meanwhile));
  if ((await dialog.opened()).length > 0) await sleep(pastPatience);
  assert.equal(await hasPages(run), arePagesKept, `With the fault ${fault}, and [${meanwhile}] in the wait`);
};

async function afterChromiumsOwnDialog({ run, person, dialog, printWallWhile }) {
  const pull = (step, grip) => person.click(step).then(() => person.grab(grip)).then((hand) => hand.pullTo(10));
  for (const [meanwhile, timeOpen] of [
    [() => person.click("Comb"), pastPatience],
    [() => person.click("Picture only"), pastPatience],
    [() => pull("Comb", "#stage")],
    [() => pull("Shape", ".handle")],
  ]) {
    await printWallWhile(meanwhile);
    await dialog.cancel(timeOpen);
    await pagesGo(run);
  }
}

const [failToDraw, neverOpen] = [(tab) => tab.failToDraw("A2"), (tab) => tab.dialog.neverOpen()];
await Promise.all([
  withStandIn(ownPrintAfterAWall),
  withStandIn(ownPrintAfterAnotherPageOrSheet).then(() => withStandIn(movingOnByScript)),
  withStandIn(everyWayOfMovingOn),
  withChromiumDialog(afterChromiumsOwnDialog),
  ...[
    afterFault(null, ["Comb"], true),
    afterFault(failToDraw, [], false),
    afterFault(failToDraw, ["Comb"], false),
    afterFault(neverOpen, [], true),
    afterFault(neverOpen, ["Comb"], false),
  ].map(withStandIn),
]);
