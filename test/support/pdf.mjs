// Reads just enough of a PDF from Chromium to say what's on each page. Lengths are in millimeters.
import { inflateSync } from "node:zlib";

const mm = (points) => (points * 25.4) / 72;

export function pagesOf(pdf) {
  const objects = new Map([...pdf.toString("latin1").matchAll(/(\d+) 0 obj\n(.*?)\nendobj/gs)].map((found) => found.slice(1)));
  const linked = (object, key) => objects.get(object.match(`/${key} (\\d+) 0 R`)[1]);

  function stream(object) {
    const start = object.indexOf("stream\n");
    const bytes = Buffer.from(object.slice(start + 7), "latin1");
    return (object.slice(0, start).includes("FlateDecode") ? inflateSync(bytes) : bytes).toString("latin1");
  }

  function letter(font, glyph) {
    const map = stream(linked(font, "ToUnicode")).split("endcodespacerange")[1];
    for (const [, ...codes] of map.matchAll(/^<(\w+)>(?: <(\w+)>)? <(\w+)>$/gm)) {
      const [first, last, code] = [codes[0], codes[1] ?? codes[0], codes[2]].map((hex) => parseInt(hex, 16));
      if (first <= glyph && glyph <= last) return String.fromCharCode(code + glyph - first);
    }
  }

  // Only upright drawings are followed, so a matrix is a scale and a shift each way.
  function follow(drawing, start, page) {
    let [matrix, font] = [start];
    const saved = [];
    for (const line of drawing.split("\n")) {
      if (/ [mlc]$/.test(line)) continue;
      const words = line.split(" ");
      const [numbers, [sx, sy, x, y]] = [words.map(Number), matrix];
      const operator = words.at(-1);
      if (operator === "q") saved.push(matrix);
      if (operator === "Q") matrix = saved.pop();
      if (operator === "cm") matrix = [sx * numbers[0], sy * numbers[3], x + sx * numbers[4], y + sy * numbers[5]];
      if (operator === "re") page.boxes.push([x + sx * numbers[0], y + sy * numbers[1], sx * numbers[2], sy * numbers[3]].map(mm));
      if (operator === "BT") page.words.push("");
      if (operator === "Tf") font = objects.get(words[0].slice(2));
      if (operator === "Tj") for (const hex of words.at(-2).match(/\w{4}/g)) page.words.push(page.words.pop() + letter(font, parseInt(hex, 16)));
      if (operator === "Do") follow(stream(objects.get(words[0].slice(2))), matrix, page);
    }
  }

  function leaves(node) {
    const kids = node.match(/\/Kids \[([^\]]*)\]/);
    return kids ? [...kids[1].matchAll(/(\d+) 0 R/g)].flatMap(([, id]) => leaves(objects.get(id))) : [node];
  }

  const catalog = [...objects.values()].find((object) => object.startsWith("<</Type /Catalog"));
  return leaves(linked(catalog, "Pages")).map((leaf) => {
    const size = leaf.match(/MediaBox \[0 0 (\S+) (\S+)\]/).slice(1).map(Number);
    const page = { size: size.map(mm), boxes: [], words: [] };
    follow(stream(linked(leaf, "Contents")), [1, -1, 0, size[1]], page);
    return page;
  });
}
