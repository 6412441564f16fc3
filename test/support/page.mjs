// Tools for working the page and reading its pixels. This function is sent to the browser as text,
// so it can't use anything outside itself.
export function pageTools() {
  const pause = () => new Promise((resolve) => setTimeout(resolve, 20));
  const frame = () => new Promise(requestAnimationFrame);

  async function until(find, what = find) {
    for (let tries = 0; tries < 3000; tries++, await pause()) {
      const value = await find();
      if (value) return value;
    }
    throw new Error(`Gave up waiting for ${what}`);
  }

  function controls(label) {
    const all = document.querySelectorAll("button, label, [role=menuitem]");
    return [...all].filter((control) => (control.ariaLabel ?? control.textContent.trim()) === label);
  }

  // Clicks by script, and leaves the least gap that there can be between two of a person's events. The
  // page's microtasks run, but no image loads and no frame is drawn.
  async function clickAtOnce(label) {
    (await until(() => controls(label)[0])).click();
    for (let i = 0; i < 1000; i++) await null;
  }

  async function click(label) {
    await clickAtOnce(label);
    await frame();
  }

  // Sets every slider that has this label.
  async function slide(label, value) {
    await until(() => controls(label)[0]);
    for (const { control: input } of controls(label)) {
      input.value = value;
      for (const type of ["input", "change"]) input.dispatchEvent(new Event(type, { bubbles: true }));
    }
  }

  async function enterWidth(width) {
    const { control: input } = await until(() => controls("Width")[0]);
    input.value = width;
    for (const type of ["input", "change"]) input.dispatchEvent(new Event(type, { bubbles: true }));
    await frame();
  }

  async function openSample(name) {
    await click("Pattern book");
    await click(name);
  }

  // Waits until the print and its map have caught up.
  async function drawn() {
    await frame();
    await until(() => !document.querySelector("img[aria-busy=true]"));
    for (const image of document.querySelectorAll(".easel img")) await image.decode();
    for (let i = 0; i < 2; i++) await frame();
  }

  // From now on, `fileOf` can read back the file that an image is given.
  function keepFiles() {
    const create = URL.createObjectURL;
    window.files = new Map();
    URL.createObjectURL = (blob) => {
      const address = create(blob);
      files.set(address, blob);
      return address;
    };
  }

  const fileOf = (image) => files.get(image.src).text();

  // Clicks a control that changes the print, and returns its image. `atOnce` runs before that's drawn.
  async function choose(label, atOnce) {
    const proof = () => document.querySelector("#proof");

    // An earlier change mustn't be taken for this one.
    await drawn();
    const before = proof()?.src;
    await clickAtOnce(label);
    await atOnce?.();
    await until(() => proof()?.src && proof().src !== before);
    await drawn();
    return proof();
  }

  // Waits for a download, and takes it out of the folder so that its name is free again.
  async function downloaded(name) {
    const found = await until(async () => {
      const reply = await fetch(`/downloads/${name}`);
      return reply.ok && reply;
    }, name);
    return found.blob();
  }

  async function download(name) {
    await click(name.endsWith(".png") ? "Download PNG" : "Download SVG");
    return downloaded(name);
  }

  // The file is a Blob, or the text of an SVG.
  async function imageOf(file) {
    const blob = file instanceof Blob ? file : new Blob([file], { type: "image/svg+xml" });
    const image = Object.assign(new Image(), { src: URL.createObjectURL(blob) });
    await image.decode();
    return image;
  }

  // A PNG's width and height in millimeters, as a printing program reads them. It's null unless just
  // one resolution, in pixels to the meter, comes before the pixels.
  async function sizeOnPaper(png) {
    const file = new DataView(await png.arrayBuffer());
    const typeAt = (at) => new TextDecoder().decode(file.buffer.slice(at + 4, at + 8));
    const chunks = [];
    for (let at = 8; typeAt(at) !== "IDAT"; at += 12 + file.getUint32(at)) {
      if (typeAt(at) === "pHYs") chunks.push(at + 8);
    }
    if (chunks.length !== 1 || file.getUint8(chunks[0] + 8) !== 1) return null;
    return [0, 4].map((axis) => (1000 * file.getUint32(16 + axis)) / file.getUint32(chunks[0] + axis));
  }

  function pixels(image, width, height) {
    const pen = new OffscreenCanvas(width, height).getContext("2d");
    pen.drawImage(image, 0, 0, width, height);
    return pen.getImageData(0, 0, width, height).data;
  }

  function isSame(image, other, width, height) {
    const [a, b] = [image, other].map((each) => new Uint32Array(pixels(each, width, height).buffer));
    for (let i = 0; i < a.length; i++) if (a[i] !== b[i]) return false;
    return true;
  }

  // How many color values in a million are further than `leeway` from what they should be.
  function misses(values, expectedAt, leeway) {
    let count = 0;
    for (let i = 0; i < values.length; i++) if (!(Math.abs(values[i] - expectedAt(i)) <= leeway)) count++;
    return (1e6 * count) / values.length;
  }

  return { until, controls, clickAtOnce, click, slide, enterWidth, openSample, drawn, keepFiles, fileOf, choose, download, downloaded, imageOf, sizeOnPaper, pixels, isSame, misses };
}
