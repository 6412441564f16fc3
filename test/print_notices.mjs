#!/usr/bin/env node
// A press of "Print all pages" ends in one dialog or in a notice, and never in both.
import assert from "node:assert/strict";
import { setTimeout as sleep } from "node:timers/promises";
import { pastPatience, withChromiumDialog, withStandIn } from "./support/printing.mjs";

const [undrawn, unopened] = ["This browser couldn’t draw the pages", "This browser didn’t open its print dialog"];

// The browser fails the press at each of its steps, or not at all.
const endsIn = (wanted, fault, meanwhile) => withStandIn(async (tab) => {
  const { person, dialog, setUpBorder, printWhile, noticesSeen } = tab;
  await fault?.(tab);
  await setUpBorder();
  await printWhile(() => person.clickAll(...meanwhile));
  const dialogs = (await dialog.opened()).length;

  // A dialog that's left open mustn't be taken for one that never came.
  if (dialogs > 0) await sleep(pastPatience);
  assert.deepEqual({ meanwhile, dialogs, notices: await noticesSeen() }, { meanwhile, ...wanted });
});

await Promise.all([
  endsIn({ dialogs: 1, notices: [] }, null, ["Comb"]),
  ...[[], ["Comb"]].flatMap((meanwhile) => [
    endsIn({ dialogs: 0, notices: [undrawn] }, (tab) => tab.failToDraw("A2"), meanwhile),
    endsIn({ dialogs: 0, notices: [unopened] }, (tab) => tab.dialog.neverOpen(), meanwhile),
  ]),
]);

// Nor must Chromium's own dialog, which stops the page for longer than the page would wait for it.
await withChromiumDialog(async ({ person, dialog, printWallWhile, noticesSeen }) => {
  for (const label of ["Comb", "Picture only"]) {
    await printWallWhile(() => person.click(label));
    await dialog.cancel(pastPatience);
    await sleep(500);
    assert.deepEqual(await noticesSeen(), [], `There's a notice after ${label}`);
  }
});
