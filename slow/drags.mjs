// Drags each slider on a wall of three twins at five repeats, and measures the wait and the memory.
import assert from "node:assert/strict";
import { execFileSync } from "node:child_process";
import { inOneTab } from "../test/support/chromium.mjs";
import { personAt } from "../test/support/person.mjs";

// The browser is this script's child, and leads a group of its own.
function gigabytesInUse() {
  const table = execFileSync("ps", ["-eo", "pid=,ppid=,pgid=,rss="], { encoding: "utf8" });
  const rows = table.trim().split("\n").map((row) => row.trim().split(/ +/).map(Number));
  const [browser] = rows.find(([pid, parent, group]) => parent === process.pid && pid === group);
  return rows.reduce((sum, [, , group, kilobytes]) => sum + (group === browser ? kilobytes / 1e6 : 0), 0);
}

async function openWall({ click, slide, drawn, keepFiles }, paper) {
  keepFiles();
  await click("Hang");
  for (const beam of [2, 3, 4]) {
    await click("Hang it from a larger beam");
    [...document.querySelectorAll(`[aria-label="Beam ${beam}"] button`)].find((button) => button.textContent.trim() === "Twin").click();
  }

  for (const label of ["Print", paper]) await click(label);
  await slide("Repeats", 5);
  await drawn();
}

for (const [paper, label, from, to] of [
  ["Picture only", "Grain", 70, 20],
  ["Picture only", "Overlap", 30, 80],
  ["Picture only", "Off register", 30, 80],
  ["A3", "Grain", 70, 20],
  ["A3", "Overlap", 30, 80],
]) {
  await inOneTab(async (run, command) => {
    const name = paper === "A3" ? "feathers-garlands-A1.svg" : "feathers-garlands.svg";
    const setting = () => run(({ controls }, label) => +controls(label)[0].control.value, label);

    async function secondsToDraw(change) {
      const start = performance.now();
      await change;
      await run(({ drawn }) => drawn());
      return (performance.now() - start) / 1000;
    }

    await command("Emulation.setDeviceMetricsOverride", { width: 1440, height: 900, deviceScaleFactor: 1, mobile: false });
    await run(openWall, paper);
    await secondsToDraw(run(({ slide }, step) => slide(...step), [label, from + 1]));
    const single = await secondsToDraw(run(({ slide }, step) => slide(...step), [label, from]));

    const before = gigabytesInUse();
    let taken = 0;
    const watch = setInterval(() => (taken = Math.max(taken, gigabytesInUse() - before)), 250).unref();
    const { heard } = await personAt(run, command).drag(label, to, 90);
    const wait = await secondsToDraw(heard.then(() => run(({ clickAtOnce }) => clickAtOnce("Download SVG"))));
    clearInterval(watch);
    console.log(`${label} on ${paper}: ${single.toFixed(1)} s for one redraw, ${wait.toFixed(1)} s and ${taken.toFixed(1)} GB for a drag`);
    assert.ok(wait <= 3 * single && taken < 2, "The drag froze the tab");
    assert.equal(await setting(), to);

    const atOnce = await run(async ({ downloaded }, name) => (await downloaded(name)).text(), name);
    assert.ok(atOnce === (await run(({ fileOf }) => fileOf(document.querySelector("#proof")))), "The download isn't the print that shows");

    await run(({ clickAtOnce }) => clickAtOnce("Undo"));
    assert.equal(await setting(), from);
    await run(({ click }) => click("Redo"));
    await run(({ drawn }) => drawn());
    await command("Page.navigate", { url: await run(() => location.href) });
    const afterReload = await run(async ({ click, download }, name) => (await click("Print"), (await download(name)).text()), name);
    assert.ok(atOnce === afterReload, "The download isn't the one after a reload");
  });
}
