// Reads and cancels Chromium's own print dialog. Unlike the stand-in, it stops the page while it's open.
// It's found by its markup, so a new Chromium may need the two selectors here changed.
import { setTimeout as sleep } from "node:timers/promises";

async function until(find, what) {
  for (let tries = 0; tries < 600; tries++, await sleep(200)) {
    const value = await find();
    if (value) return value;
  }
  throw new Error(`Gave up waiting for ${what}`);
}

export function chromiumDialog(send) {
  const target = async () => (await send("Target.getTargets")).targetInfos.find(({ url }) => url.startsWith("chrome://print"));

  // Waits for the dialog, leaves it open for so many milliseconds, and cancels it. It returns the number
  // of pages that the dialog said it had.
  async function cancel(after = 0) {
    const { sessionId } = await send("Target.attachToTarget", { targetId: (await until(target, "the dialog")).targetId, flatten: true });
    const inDialog = async (use) => {
      const all = (node) => [node, ...[...(node.shadowRoot?.children ?? []), ...node.children].flatMap(all)];
      const expression = `{ const all = ${all}; const find = (selector) => all(document.body).find((it) => it.matches(selector)); (${use})(find) }`;
      return (await send("Runtime.evaluate", { expression, returnByValue: true }, sessionId)).result.value;
    };
    const count = await until(() => inDialog((find) => parseInt(find(".summary")?.textContent)), "its pages");
    await sleep(after);
    await inDialog((find) => void setTimeout(() => find(".cancel-button").click()));
    await until(async () => !(await target()), "it to close");
    return count;
  }

  return { cancel };
}
