#!/usr/bin/env node
// Reads and cancels Chromium's real print dialog. Unlike the stand-in, it stops the page while it's open.
import assert from "node:assert/strict";
import { setTimeout as sleep } from "node:timers/promises";
import { inOneWindow } from "./support/chromium.mjs";
import { personAt } from "./support/person.mjs";

async function until(find, what) {
  for (let tries = 0; tries < 600; tries++, await sleep(200)) {
    const value = await find();
    if (value) return value;
  }
  throw new Error(`Gave up waiting for ${what}`);
}

await inOneWindow(async (run, command, send) => {
  const { clickAll, enterWidth } = personAt(run, command);
  const dialog = async () => (await send("Target.getTargets")).targetInfos.find((target) => target.url.startsWith("chrome://print"));

  // Returns the number of pages that the dialog says it has.
  async function cancelDialog(whileOpen) {
    const { sessionId } = await send("Target.attachToTarget", { targetId: (await until(dialog, "the dialog")).targetId, flatten: true });
    const inDialog = async (use) => {
      const all = (node) => [node, ...[...(node.shadowRoot?.children ?? []), ...node.children].flatMap(all)];
      const expression = `{ const all = ${all}; const find = (selector) => all(document.body).find((it) => it.matches(selector)); (${use})(find) }`;
      return (await send("Runtime.evaluate", { expression, returnByValue: true }, sessionId)).result.value;
    };
    const count = await until(() => inDialog((find) => parseInt(find(".summary")?.textContent)), "its pages");
    await whileOpen?.();
    await inDialog((find) => void setTimeout(() => find(".cancel-button").click()));
    await until(async () => !(await dialog()), "it to close");
    return count;
  }

  // The last page is held up until the screen has moved on.
  await run(() => {
    const { decode } = HTMLImageElement.prototype;
    HTMLImageElement.prototype.decode = async function () {
      await decode.call(this);
      if (this.id === "leaf-E9") await window.held;
    };
  });

  async function printDespite(meanwhile, whileOpen) {
    await clickAll("Print", "A4", "Pink sheet");
    await enterWidth(2000);
    await run(() => void (window.held = new Promise((resolve) => (window.release = resolve))));
    await clickAll("Print all pages");
    await meanwhile();
    await run(() => void setTimeout(release));
    assert.equal(await cancelDialog(whileOpen), 45);
    await run(({ until }) => until(() => !document.querySelector(".printout"), "the pages to go"));
  }

  // It's open for longer than the page would wait for it, and no notice comes.
  for (const label of ["Comb", "Picture only"]) {
    await printDespite(() => clickAll(label), () => sleep(6000));
    await sleep(500);
    assert.equal(await run(() => document.querySelector("[data-kind]")?.textContent), undefined);
  }

  // The page never hears the end of a drag that the dialog breaks into, but mustn't go on with it.
  for (const [step, grip] of [["Comb", "#stage"], ["Shape", ".handle"]]) {
    let box;
    async function mouse(type, shift, buttons) {
      const point = { x: box.left + box.width / 2, y: box.top + box.height / 2 + shift };
      await command("Input.dispatchMouseEvent", { type, ...point, button: buttons ? "left" : "none", buttons, clickCount: 1 });
      return run(async () => {
        await new Promise(requestAnimationFrame);
        return [...document.querySelectorAll(".comb, .handle")].map((circle) => circle.getAttribute("cy"));
      });
    }

    await printDespite(async () => {
      await clickAll(step);
      box = await run((_, grip) => document.querySelector(grip).getBoundingClientRect().toJSON(), grip);
      assert.notDeepEqual(await mouse("mousePressed", 0, 1), await mouse("mouseMoved", 10, 1));
    });
    assert.deepEqual(await mouse("mouseMoved", 15, 0), await mouse("mouseMoved", 25, 0), `The drag goes on in ${step}`);
  }
});
