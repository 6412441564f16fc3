// Gives the page `tools` for reading downloaded pages. Like pageTools, it's sent to the browser as text.
// Lengths are in pixels, which are tenths of a millimeter.
export function addTools({ imageOf, pixels, choose, download, misses }) {
  const draw = (image, width, height) => ({ width, height, data: pixels(image, width, height) });

  window.tools = {
    draw,

    async show(name) {
      const isShown = document.querySelector(`[aria-label="Page ${name}"]`).ariaPressed === "true";
      if (!isShown) await choose(`Page ${name}`);
    },

    async svg(name) {
      const file = await (await download(`feathers-${name}.svg`)).text();
      const size = file.match(/viewBox="0 0 (\d+) (\d+)"/).slice(1).map(Number);
      return { file, ...draw(await imageOf(file), ...size) };
    },

    cut(page, left, top, width, height) {
      const part = new Uint8Array(4 * width * height);
      for (let y = 0; y < height; y++) {
        const from = 4 * ((top + y) * page.width + left);
        part.set(page.data.subarray(from, from + 4 * width), 4 * y * width);
      }
      return part;
    },

    // Antialiasing depends on where a shape is clipped, so the leeway is half a pixel of violet.
    mismatch: (first, second) => misses(first, (i) => second[i], 110),

    // How near an edge any pixel comes that isn't white.
    bareEdge({ width, height, data }) {
      const words = new Uint32Array(data.buffer);
      let [left, top, right, bottom] = [width, height, 0, 0];
      for (let i = 0; i < words.length; i++) {
        if (words[i] === 0xffffffff) continue;
        const [x, y] = [i % width, Math.floor(i / width)];
        [left, top, right, bottom] = [Math.min(left, x), Math.min(top, y), Math.max(right, x + 1), Math.max(bottom, y + 1)];
      }
      return Math.min(left, top, width - right, height - bottom);
    },

    // Where the crop marks say to cut. They're the outermost marks, so they're looked for 0.1 mm in from those.
    tile(page) {
      const isInked = (x, y) => page.data[4 * (y * page.width + x) + 1] < 128;
      const along = (length, test) => [...Array(length).keys()].filter(test);
      const top = along(page.height, (y) => along(page.width, (x) => isInked(x, y)).length > 0)[0];
      const columns = along(page.width, (x) => isInked(x, top + 1));
      const rows = along(page.height, (y) => isInked(columns[0] - 93, y));
      return { left: columns[1], top: rows[1], width: columns.at(-1) - columns[1], height: rows.at(-1) - rows[1] };
    },
  };
}
