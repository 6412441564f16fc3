// Works the page through the browser's own input. A script's `click()` isn't the same: it moves no
// focus, and reaches a control that a person couldn't.
const keyCodes = { Enter: 13, " ": 32, ArrowLeft: 37, ArrowRight: 39, a: 65, z: 90 };

export function personAt(run, command) {
  // Scrolls a control into view, and returns a point on it. Chromium drops input until it has painted.
  const pointOn = (label) => run(async ({ until, controls }, label) => {
    await until(() => performance.getEntriesByName("first-contentful-paint").length > 0, "the first paint");
    const found = await until(() => controls(label)[0], label);
    const control = found.control ?? found;
    control.scrollIntoView({ block: "nearest" });
    const { left, top, width, height } = control.getBoundingClientRect();
    return { x: left + width * (control.type === "range" ? 0.8 : 0.5), y: top + height / 2 };
  }, label);

  async function click(label) {
    const point = await pointOn(label);
    await command("Input.dispatchMouseEvent", { type: "mouseMoved", ...point });
    for (const type of ["mousePressed", "mouseReleased"]) {
      await command("Input.dispatchMouseEvent", { type, ...point, button: "left", clickCount: 1 });
    }
  }

  async function clickAll(...labels) {
    for (const label of labels) await click(label);
  }

  async function tap(label) {
    await command("Input.dispatchTouchEvent", { type: "touchStart", touchPoints: [await pointOn(label)] });
    await command("Input.dispatchTouchEvent", { type: "touchEnd", touchPoints: [] });
  }

  // The keys are written as "Enter" or "Ctrl+z".
  async function press(keys) {
    const [key, modifier] = keys.split("+").toReversed();
    const event = { key, modifiers: modifier === "Ctrl" ? 2 : 0, windowsVirtualKeyCode: keyCodes[key] };
    await command("Input.dispatchKeyEvent", { type: "keyDown", ...event, text: { Enter: "\r", " ": " " }[key] });
    await command("Input.dispatchKeyEvent", { type: "keyUp", ...event });
  }

  async function pressOn(label, keys) {
    await run(async ({ until, controls }, label) => (await until(() => controls(label)[0], label)).focus(), label);
    await press(keys);
  }

  // Works any control by the key that suits it.
  async function operate(label) {
    const type = await run(async ({ until, controls }, label) => (await until(() => controls(label)[0], label)).control?.type, label);
    await pressOn(label, { range: "ArrowRight", checkbox: " " }[type] ?? "Enter");
  }

  async function enterWidth(width) {
    await click("Width");
    await press("Ctrl+a");
    await command("Input.insertText", { text: `${width}` });
    await press("Enter");
  }

  // Drags a slider as a hand does, at 30 moves a second and without waiting for the page. It returns
  // at the moment of letting go, with `heard`, which waits until the page has had all of the drag.
  async function drag(label, to, moves) {
    const { box, from, least, most } = await run(({ controls }, label) => {
      const { control } = controls(label)[0];
      return { box: control.getBoundingClientRect().toJSON(), from: +control.value, least: +control.min, most: +control.max };
    }, label);

    const thumb = 16;
    const send = (type, value) => {
      const x = box.left + thumb / 2 + ((box.width - thumb) * (value - least)) / (most - least);
      return command("Input.dispatchMouseEvent", { type, x, y: box.top + box.height / 2, button: "left", buttons: 1, clickCount: 1 });
    };

    await send("mousePressed", from);
    for (let i = 1; i <= moves; i++) {
      send("mouseMoved", from + ((to - from) * i) / moves);
      await new Promise((resolve) => setTimeout(resolve, 1000 / 30));
    }
    return { heard: send("mouseReleased", to) };
  }

  // Holds the mouse down on the middle of what a selector finds. It can then be moved to so many pixels
  // below there, with its button down, or up as if it had been let go unheard.
  async function grab(selector) {
    const box = await run((_, selector) => document.querySelector(selector).getBoundingClientRect().toJSON(), selector);
    async function send(type, below, buttons) {
      const point = { x: box.left + box.width / 2, y: box.top + box.height / 2 + below };
      await command("Input.dispatchMouseEvent", { type, ...point, button: buttons ? "left" : "none", buttons, clickCount: 1 });
      await run(() => new Promise(requestAnimationFrame));
    }

    await send("mousePressed", 0, 1);
    return { pullTo: (below) => send("mouseMoved", below, 1), hoverAt: (below) => send("mouseMoved", below, 0) };
  }

  return { click, clickAll, drag, grab, tap, press, pressOn, operate, enterWidth };
}
