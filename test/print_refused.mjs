#!/usr/bin/env node
// Has the browser fail "Print all pages" at each of its steps. A press then ends in a notice, and leaves
// no pages that the screen has moved on from.
import assert from "node:assert/strict";
import { setTimeout as sleep } from "node:timers/promises";
import { inOneTab } from "./support/chromium.mjs";
import { watchDialogs } from "./support/dialogs.mjs";
import { personAt } from "./support/person.mjs";

function failToDraw() {
  const { decode } = HTMLImageElement.prototype;
  HTMLImageElement.prototype.decode = async function () {
    await decode.call(this);
    if (this.id === "leaf-A2") throw new DOMException("The source image cannot be decoded.", "EncodingError");
  };
}

// Headless Chromium does this from the second call on.
function ignorePrint() {
  window.print = () => {};
}

function keepNotices() {
  window.notices = new Set();
  const look = () => document.querySelectorAll("[data-kind]").forEach((notice) => notices.add(notice));
  new MutationObserver(look).observe(document.body, { childList: true, subtree: true });
}

const outcome = (fault, meanwhile) => inOneTab(async (run, command) => {
  for (const prepare of [watchDialogs, keepNotices, fault]) await run(prepare);
  const { clickAll, enterWidth } = personAt(run, command);
  await clickAll("Print", "Border", "A4");
  await enterWidth(300);
  await run(() => holdLastPage());
  await clickAll("Print all pages", ...meanwhile);
  const dialogs = (await run(() => dialogsOpened())).length;

  // A dialog that's left open mustn't be taken for one that never came.
  if (dialogs > 0) await sleep(7000);
  return {
    dialogs,
    notices: await run(() => [...notices].map((notice) => notice.textContent.split(".")[0])),
    hasPages: await run(() => document.querySelector(".printout") !== null),
  };
});

const [undrawn, unopened] = ["This browser couldn’t draw the pages", "This browser didn’t open its print dialog"];
const cases = [
  [() => {}, ["Comb"], { dialogs: 1, notices: [], hasPages: true }],
  [failToDraw, [], { dialogs: 0, notices: [undrawn], hasPages: false }],
  [failToDraw, ["Comb"], { dialogs: 0, notices: [undrawn], hasPages: false }],
  [ignorePrint, [], { dialogs: 0, notices: [unopened], hasPages: true }],
  [ignorePrint, ["Comb"], { dialogs: 0, notices: [unopened], hasPages: false }],
];

const found = await Promise.all(cases.map(([fault, meanwhile]) => outcome(fault, meanwhile)));
assert.deepEqual(found, cases.map(([, , wanted]) => wanted));
