#!/usr/bin/env node
// Hangs two great hearts against the post, and looks for the bare paper between them in pixels.
import assert from "node:assert/strict";
import { inPage } from "./support/chromium.mjs";

const found = await inPage(async ({ until, click, slide, download, imageOf, pixels }) => {
  const [width, height] = [4200, 2400];
  const isPink = (values, i) => values[4 * i + 1] < 160;

  // `hearts` is the same picture as `all`, with nothing else in it.
  async function compare(all, hearts) {
    const [whole, alone] = [pixels(await imageOf(all), width, height), pixels(await imageOf(hearts), width, height)];
    const counts = { heart: 0, wiped: 0, touching: 0, near: 0 };
    const isFitting = (i) => isPink(whole, i) && alone[4 * i + 1] === 255;
    const heartXs = new Set();
    for (let i = 0; i < width * height; i++) {
      if (!isPink(alone, i)) continue;
      counts.heart++;
      if (!isPink(whole, i)) counts.wiped++;
      heartXs.add(i % width);
    }

    // The post is in the narrowest gap between hearts. A pan's pink cord may cross one elsewhere.
    const xs = [...heartXs].sort((a, b) => a - b);
    const post = xs.filter((x, i) => xs[i + 1] > x + 1).sort((a, b) => xs[xs.indexOf(a) + 1] - a - (xs[xs.indexOf(b) + 1] - b))[0];
    for (let i = 0; i < width * height; i++) {
      if (Math.abs((i % width) - post) > 60 || !isPink(alone, i)) continue;
      if ([-3, 3].some((dx) => isFitting(i + dx))) counts.touching++;
      if ([-16, 16].some((dx) => isFitting(i + dx))) counts.near++;
    }
    return { hasHearts: counts.heart > 100_000, wiped: counts.wiped, touching: counts.touching, isThin: counts.near > 100 };
  }

  await click("Hang");
  for (const [beam, answer] of [[2, "Heart"], [3, "Twin"]]) {
    await click("Hang it from a larger beam");
    [...document.querySelectorAll(`[aria-label="Beam ${beam}"] button`)].find((button) => button.textContent.trim() === answer).click();
  }

  await slide("Closeness", 75);
  const plate = document.querySelector("[data-ink=pink]");
  await until(async () => {
    const before = plate.outerHTML;
    await new Promise((resolve) => setTimeout(resolve, 1000));
    return plate.outerHTML === before && document.querySelectorAll(".verdict.level").length === 3;
  });

  const scales = (paths) => `<svg xmlns="http://www.w3.org/2000/svg" width="${width}" height="${height}" viewBox="${plate.getAttribute("viewBox")}"
    stroke-linejoin="round" style="background:white">${[...plate.querySelectorAll(paths)].map((path) => path.outerHTML).join("")}</svg>`;
  const numbers = [...document.querySelectorAll(".numbered > span")].map((number) => number.textContent);
  const onScales = await compare(scales("path"), scales("[data-part=heart]"));

  for (const label of ["Print", "Weighing", "Pink sheet", "Plain black, to make a stencil"]) await click(label);
  const svg = await (await download("feathers-weighing-pink-stencil.svg")).text();
  return { numbers, onScales, printed: await compare(svg, svg.replace(/<use href='#stamp-0'[^>]*>/, "")) };
});

const parted = { hasHearts: true, wiped: 0, touching: 0, isThin: true };
assert.deepEqual(found, { numbers: ["75", "75", "75"], onScales: parted, printed: parted });
