#!/usr/bin/env node
// Reads and cancels Chromium's real print dialog. Unlike the stand-in, it stops the page while it's open.
import assert from "node:assert/strict";
import { setTimeout as sleep } from "node:timers/promises";
import { inOneWindow } from "./support/chromium.mjs";
import { personAt } from "./support/person.mjs";

async function until(find, what) {
  for (let tries = 0; tries < 600; tries++, await sleep(200)) {
    const value = await find();
    if (value) return value;
  }
  throw new Error(`Gave up waiting for ${what}`);
}

await inOneWindow(async (run, command, send) => {
  const { clickAll, enterWidth } = personAt(run, command);
  const dialog = async () => (await send("Target.getTargets")).targetInfos.find((target) => target.url.startsWith("chrome://print"));

  // Returns the number of pages that the dialog says it has.
  async function cancelDialog() {
    const { sessionId } = await send("Target.attachToTarget", { targetId: (await until(dialog, "the dialog")).targetId, flatten: true });
    const inDialog = async (use) => {
      const all = (node) => [node, ...[...(node.shadowRoot?.children ?? []), ...node.children].flatMap(all)];
      const expression = `{ const all = ${all}; const find = (selector) => all(document.body).find((it) => it.matches(selector)); (${use})(find) }`;
      return (await send("Runtime.evaluate", { expression, returnByValue: true }, sessionId)).result.value;
    };
    const count = await until(() => inDialog((find) => parseInt(find(".summary")?.textContent)), "its pages");

    // It's open for longer than the page would wait for it.
    await sleep(6000);
    await inDialog((find) => void setTimeout(() => find(".cancel-button").click()));
    await until(async () => !(await dialog()), "it to close");
    return count;
  }

  // The last page is held up until the screen has moved on.
  await run(() => {
    const { decode } = HTMLImageElement.prototype;
    HTMLImageElement.prototype.decode = async function () {
      await decode.call(this);
      if (this.id === "leaf-E9") await window.held;
    };
  });

  for (const label of ["Comb", "Picture only"]) {
    await clickAll("Print", "A4", "Pink sheet");
    await enterWidth(2000);
    await run(() => void (window.held = new Promise((resolve) => (window.release = resolve))));
    await clickAll("Print all pages", label);
    await run(() => void setTimeout(release));
    assert.equal(await cancelDialog(), 45, `The dialog didn't have the pages after ${label}`);
    await run(({ until }) => until(() => !document.querySelector(".printout"), "the pages to go"));
    await sleep(500);
    assert.equal(await run(() => document.querySelector("[data-kind]")?.textContent), undefined);
  }
});
