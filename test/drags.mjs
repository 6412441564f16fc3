#!/usr/bin/env node
// Changes the print faster than it can be drawn, with every slider in Print, by mouse and by keys.
// However slow the drawing, no work may pile up, and the print has to end on the last value.
import assert from "node:assert/strict";
import { inOneTab } from "./support/chromium.mjs";
import { personAt } from "./support/person.mjs";

// Counts the files that images are given while they're still reading another, and after the last change.
function watchImages({ keepFiles }) {
  keepFiles();
  const { get, set } = Object.getOwnPropertyDescriptor(HTMLImageElement.prototype, "src");
  window.counts = { piledUp: 0, late: {} };
  addEventListener("input", () => (counts.late = {}), true);
  Object.defineProperty(HTMLImageElement.prototype, "src", {
    get,
    set(address) {
      if (!this.complete) counts.piledUp++;
      counts.late[this.id] = (counts.late[this.id] ?? 0) + 1;
      set.call(this, address);
    },
  });
}

async function outcome({ controls, download, drawn, fileOf }, [label, name]) {
  const file = await (await download(name)).text();
  await drawn();
  const late = Object.values(counts.late);
  counts.late = {};
  return {
    value: +controls(label)[0].control.value,
    piledUp: counts.piledUp,
    mostLate: Math.max(1, ...late),
    showsDownload: file === (await fileOf(document.querySelector("#proof"))),
  };
}

await inOneTab(async (run, command) => {
  await command("Emulation.setDeviceMetricsOverride", { width: 1440, height: 900, deviceScaleFactor: 1, mobile: false });
  await run(watchImages);
  await run(({ click }) => click("Print"));
  const { drag } = personAt(run, command);

  // Unlike a person's `press`, this doesn't wait for the page to hear the key.
  const pressAtOnce = (key, windowsVirtualKeyCode) => ["keyDown", "keyUp"].map((type) => command("Input.dispatchKeyEvent", { type, key, windowsVirtualKeyCode }));

  for (const [paper, name] of [["Picture only", "feathers-garlands.svg"], ["A3", "feathers-garlands-A1.svg"]]) {
    const sliders = await run(async ({ drawn, click }, paper) => {
      await drawn();
      await click(paper);
      await drawn();
      return [...document.querySelectorAll(".slider")].map((label) => [label.textContent.trim(), +label.control.value, +label.control.min]);
    }, paper);
    assert.ok(sliders.length >= 4);

    for (const [label, from, least] of sliders) {
      async function expectToEndOn(value, how) {
        const found = await run(outcome, [label, name]);
        assert.deepEqual({ how, label, paper, ...found }, { how, label, paper, value, piledUp: 0, mostLate: 1, showsDownload: true });
      }

      await (await drag(label, least, 20)).heard;
      await expectToEndOn(least, "A drag");
      await run(({ click }) => click("Undo"));
      await expectToEndOn(from, "One Undo");

      // These end where they began, on a file that was showing before.
      await Promise.all([...pressAtOnce("ArrowRight", 39), ...pressAtOnce("ArrowRight", 39), ...pressAtOnce("ArrowLeft", 37), ...pressAtOnce("ArrowLeft", 37)]);
      await expectToEndOn(from, "The keys");
    }
  }
});
