#!/usr/bin/env node
// If the browser can't make a PNG, a notice says so, no file comes, and the SVG is still there.
import assert from "node:assert/strict";
import { crc32 } from "node:zlib";
import { inPage } from "./support/chromium.mjs";

const { notice, svg, hasPng } = await inPage(async ({ until, click, download }) => {
  OffscreenCanvas.prototype.convertToBlob = async () => {
    throw new DOMException("Readback of the source image has failed.", "NotReadableError");
  };

  for (const label of ["Print", "Download PNG"]) await click(label);
  const toast = await until(() => document.querySelector("[data-kind]"));
  const notice = toast.textContent.replace(toast.querySelector("button").textContent, "");
  const svg = await (await download("feathers-garlands.svg")).text();
  return { notice, svg, hasPng: (await fetch("/downloads/feathers-garlands.png")).ok };
});

assert.equal(notice, "This browser couldn’t make the PNG. The SVG has the same picture.");
assert.equal(hasPng, false);
assert.equal(crc32(svg), 1198556582);
