// Drags a slider as a hand does, at 30 moves a second and without waiting for the page. It returns
// at the moment of letting go, with `heard`, which waits until the page has had all of the drag.
export async function drag(run, command, label, to, moves) {
  const { box, from, least, most } = await run(({ controls }, label) => {
    const { control } = controls(label)[0];
    return { box: control.getBoundingClientRect().toJSON(), from: +control.value, least: +control.min, most: +control.max };
  }, label);

  const thumb = 16;
  const send = (type, value) => {
    const x = box.left + thumb / 2 + ((box.width - thumb) * (value - least)) / (most - least);
    return command("Input.dispatchMouseEvent", { type, x, y: box.top + box.height / 2, button: "left", buttons: 1, clickCount: 1 });
  };

  await send("mousePressed", from);
  for (let i = 1; i <= moves; i++) {
    send("mouseMoved", from + ((to - from) * i) / moves);
    await new Promise((resolve) => setTimeout(resolve, 1000 / 30));
  }
  return { heard: send("mouseReleased", to) };
}
