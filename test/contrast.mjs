#!/usr/bin/env node
// Looks for the inks on the screen, with the forced colors of a dark and of a light contrast theme.
import assert from "node:assert/strict";
import { inOneTab } from "./support/chromium.mjs";

const [width, height] = [1200, 900];

// Counts the pixels of each ink in each of these elements, in a picture of the window. A pixel
// counts once it's about half inked, whether the ground is light or dark.
async function countInks({ pixels }, [png, selector, width, height]) {
  const values = pixels(await createImageBitmap(new Blob([Uint8Array.fromBase64(png)])), width, height);
  return [...document.querySelectorAll(selector)].map((element) => {
    const box = element.getBoundingClientRect();
    const counts = { pink: 0, blue: 0, violet: 0, paper: 0 };
    for (let y = Math.floor(box.top); y < box.bottom; y++) {
      for (let x = Math.floor(box.left); x < box.right; x++) {
        const [red, green, blue] = values.subarray(4 * (y * width + x));
        if (red - green > 90) counts.pink++;
        else if (blue - green > 60) counts[red > green ? "violet" : "blue"]++;
        else if (Math.min(red, green, blue) > 220) counts.paper++;
      }
    }
    return counts;
  });
}

await inOneTab(async (run, command) => {
  async function setTheme(colors, scheme) {
    const features = { "forced-colors": colors, "prefers-color-scheme": scheme };
    await command("Emulation.setEmulatedMedia", { features: Object.entries(features).map(([name, value]) => ({ name, value })) });
  }

  async function inksIn(selector) {
    await run(async ({ drawn }) => {
      await drawn();
      for (const transition of document.getAnimations()) transition.finish();
    });
    const { data } = await command("Page.captureScreenshot");
    return run(countInks, [data, selector, width, height]);
  }

  const choose = (label) => run(({ click }, label) => click(label), label);

  await command("Emulation.setDeviceMetricsOverride", { width, height, deviceScaleFactor: 1, mobile: false });
  await run(({ until }) => until(() => document.querySelector(".ledger .level + .plume b")?.textContent.startsWith("1,688.61")));

  for (const scheme of ["dark", "light"]) {
    await setTheme("active", scheme);
    for (const step of ["Shape", "Pierce", "Hang", "Comb"]) {
      await choose(step);
      const [[stage], [heart], [plume]] = [await inksIn("#stage"), await inksIn("[data-part=heart]"), await inksIn("[data-part=plume]")];
      assert.ok(stage.violet > 10_000 && heart.pink > 5000 && plume.blue > 5000, `The scales can't be seen in ${step}, when ${scheme}`);
    }

    const [bare] = await inksIn("[data-part=plume]");
    await run(() => document.querySelector("#stage").focus());
    await command("Input.dispatchKeyEvent", { type: "keyDown", key: "ArrowRight", windowsVirtualKeyCode: 39 });
    const [combed] = await inksIn("[data-part=plume]");
    assert.ok(combed.violet > bare.violet + 100, `The comb can't be seen, when ${scheme}`);

    await choose("Print");
    for (const sheet of ["Pink sheet", "Blue sheet"]) {
      await choose(sheet);
      const [pink, blue] = await inksIn(".swatch:not(.both)");
      assert.ok(pink.pink > 300 && blue.blue > 300, `A dot is missing with ${sheet} chosen, when ${scheme}`);
    }
  }

  // Every picture on the page keeps its inks. The large ones keep their paper too.
  const pictures = "#stage, #bench, .emblem, .swatch, .easel img";
  const faded = new Set();
  await choose("A4");
  await run(({ enterWidth }) => enterWidth(400));
  for (const step of await run(() => [...document.querySelectorAll("[role=tab]")].map((tab) => tab.textContent))) {
    await choose(step);
    await setTheme("none", "light");
    const names = await run((_, all) => [...document.querySelectorAll(all)].map((each) => each.id || each.parentNode.textContent), pictures);
    const usual = await inksIn(pictures);
    for (const scheme of ["dark", "light"]) {
      await setTheme("active", scheme);
      for (const [i, found] of (await inksIn(pictures)).entries()) {
        const ink = ({ pink, blue, violet }) => pink + blue + violet;
        const lostPaper = usual[i].paper > 5000 && found.paper < 0.7 * usual[i].paper;
        if (ink(found) <= 0.7 * ink(usual[i]) || lostPaper) faded.add(`${names[i]}, when ${scheme}`);
      }
    }
  }
  assert.deepEqual([...faded], [], "These pictures lose their inks");
});
