#!/usr/bin/env node
// Kills the browser a few seconds after an edit, and expects to find that edit on the next visit.
import assert from "node:assert/strict";
import { onOneDevice } from "./support/chromium.mjs";

const cut = await onOneDevice(async (visit) => {
  // Chromium writes a site's first save to disk within seconds, and holds later ones for a minute.
  await visit(async ({ click }) => {
    for (const cut of ["Slender", "Broad"]) {
      await click(cut);
      await new Promise((resolve) => setTimeout(resolve, 6000));
    }
  });

  return visit(async ({ until }) => {
    // What a crash took comes back a moment after the page opens, well within the first weighing.
    await until(() => document.querySelector(".verdict:not(.level)"));
    await until(() => document.querySelector(".verdict.level"));
    return document.querySelector("[aria-pressed=true]").textContent;
  });
});

assert.equal(cut, "Broad", "The last edit was lost");
