// Stands in for the print dialog, and gives the page the functions below. Like pageTools, it's sent to
// the browser as text.
export function watchDialogs({ until, keepFiles, fileOf }) {
  keepFiles();
  const pages = () => [...document.querySelectorAll(".printout img")];
  const isReady = (image) => image.complete && image.naturalWidth > 0;
  const dialogs = [];

  window.print = () => {
    dispatchEvent(new Event("beforeprint"));
    dialogs.push(Promise.all(pages().filter(isReady).map(fileOf)));
  };

  window.closeDialog = () => dispatchEvent(new Event("afterprint"));

  // Holds up the last page until `dialogsOpened`, so that the wait outlasts whatever a test does in it.
  let held, release;
  window.holdLastPage = () => void (held = new Promise((resolve) => (release = resolve)));
  const { decode } = HTMLImageElement.prototype;
  HTMLImageElement.prototype.decode = async function () {
    await decode.call(this);
    if (this === pages().at(-1)) await held;
  };

  // Waits for the printing to end. It returns a list for each dialog that has opened since it was last
  // called, of the files that were ready to print.
  window.dialogsOpened = async () => {
    release?.();
    await until(() => pages().every(isReady) && !document.querySelector("button[aria-busy=true]"), "the pages");
    const patience = performance.now() + 10_000;
    await until(() => dialogs.length > 0 || performance.now() > patience);

    // Chromium can't load a file once 500 MB of others are being kept.
    for (const address of files.keys()) if (!document.querySelector(`[src="${address}"]`)) files.delete(address);
    return Promise.all(dialogs.splice(0));
  };

  window.printWhile = async ({ clickAtOnce }, meanwhile) => {
    holdLastPage();
    await clickAtOnce("Print all pages");
    await meanwhile();
    return dialogsOpened();
  };
}
