// What the print_*.mjs scripts share: a tab in which to press "Print all pages", and two prints to try.
import { setTimeout as sleep } from "node:timers/promises";
import { inOneTab, inOneWindow } from "./chromium.mjs";
import { chromiumDialog } from "./chromium_dialog.mjs";
import { pagesOf } from "./pdf.mjs";
import { personAt } from "./person.mjs";
import { standInDialog } from "./stand_in_dialog.mjs";

// What's written in the margins of the wall's 45 pages, in reading order.
export const wallPages = (ink) => [..."ABCDE"].flatMap((row) => [..."123456789"].map((column) => `${row}${column} ${ink}`));

// The page waits five seconds for a dialog, and this is well past that.
export const pastPatience = 7000;

// Each gives `use` a new browser's tab, with everything that `printingIn` returns and its `dialog`.
export const withStandIn = (use) =>
  inOneTab(async (run, command) => use({ ...(await printingIn(run, command)), dialog: await standInDialog(run) }));

export const withChromiumDialog = (use) =>
  inOneWindow(async (run, command, send) => use({ ...(await printingIn(run, command)), dialog: chromiumDialog(send) }));

// Gives the page `printout`, to watch and hold up the pages that are sent to print, and `notices`. Like
// pageTools, it's sent to the browser as text.
function watchPrintout({ until }) {
  let held, release;
  window.printout = {
    pages: () => [...document.querySelectorAll(".printout img")],
    isReady: (image) => image.complete && image.naturalWidth > 0,
    drawn: () => until(() => printout.pages().every(printout.isReady) && !document.querySelector("button[aria-busy=true]"), "the pages"),
    holdLastPage: () => void (held = new Promise((resolve) => (release = resolve))),

    // The call returns first, since Chromium's own dialog would stop it.
    releaseLastPage: () => void setTimeout(release),
    undrawable: null,
  };

  const { decode } = HTMLImageElement.prototype;
  HTMLImageElement.prototype.decode = async function () {
    await decode.call(this);
    if (this === printout.pages().at(-1)) await held;
    if (this.id === `leaf-${printout.undrawable}`) throw new DOMException("The source image cannot be decoded.", "EncodingError");
  };

  window.notices = new Set();
  const look = () => document.querySelectorAll("[data-kind]").forEach((notice) => notices.add(notice));
  new MutationObserver(look).observe(document, { childList: true, subtree: true });
}

async function printingIn(run, command) {
  await run(watchPrintout);
  const person = personAt(run, command);

  // Works the page as `person` does, but by script, and with no gap between the clicks of one call.
  const script = {
    click: (label) => script.clickAll(label),
    clickAll: (...labels) => run(async ({ clickAtOnce }, labels) => {
      for (const label of labels) await clickAtOnce(label);
    }, labels),
    enterWidth: (width) => run(({ enterWidth }, width) => enterWidth(width), width),
  };

  // A tab starts out as narrow as a large phone.
  const widen = () => command("Emulation.setDeviceMetricsOverride", { width: 1440, height: 900, deviceScaleFactor: 1, mobile: false });

  // A border on two pink pages, which is quick to draw.
  const setUpBorder = () => run(async ({ clickAtOnce, slide, enterWidth }) => {
    for (const label of ["Print", "Pattern book", "A fresh heart", "Border", "A4", "Upright", "Pink sheet"]) await clickAtOnce(label);
    if (document.querySelector("label:has(+ .downloads) :checked")) await clickAtOnce("Plain black, to make a stencil");
    await slide("Grain", 0);
    await enterWidth(300);
  });

  // Presses "Print all pages", and holds up the last page so that the wait outlasts `meanwhile`.
  async function printWhile(meanwhile, clickButton = person.click) {
    await run(() => printout.holdLastPage());
    await clickButton("Print all pages");
    await meanwhile?.();
    await run(() => printout.releaseLastPage());
  }

  // The same for a wall of 45 pink pages, whose last two edits are its paper and its Width. It takes
  // seconds to draw, and `meanwhile` comes in the middle of that.
  async function printWallWhile(meanwhile, { by = person, clickButton = by.click } = {}) {
    await by.clickAll("Print", "Pattern book", "A fresh heart", "A4", "Upright", "Fit", "Picture only", "Pink sheet", "A4");
    await by.enterWidth(2000);
    await printWhile(() => sleep(300).then(meanwhile), clickButton);
  }

  // What the browser's own Print gives. The page hears a dialog open and close.
  async function ownPdf() {
    const { data } = await command("Page.printToPDF", { preferCSSPageSize: true, printBackground: true });
    return Buffer.from(data, "base64");
  }

  // The same, as the words on each page.
  const ownPrint = async () => pagesOf(await ownPdf()).map((page) => page.words.join(" "));

  const failToDraw = (page) => run((_, page) => void (printout.undrawable = page), page);
  const texts = (selector) => run((_, selector) => [...document.querySelectorAll(selector)].map((it) => it.textContent.trim()), selector);

  // The first sentence of every notice that there has been.
  const noticesSeen = () => run(() => [...notices].map((notice) => notice.textContent.split(".")[0]));

  return { run, person, script, widen, setUpBorder, printWhile, printWallWhile, ownPdf, ownPrint, failToDraw, texts, noticesSeen };
}
