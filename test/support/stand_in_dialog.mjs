// Stands in for the print dialog. It lets the page run on while it's open, and can read the pages' files.

// Like pageTools, this is sent to the browser as text.
function standIn({ keepFiles, fileOf }) {
  keepFiles();
  window.dialogs = [];
  window.print = () => {
    dispatchEvent(new Event("beforeprint"));
    dialogs.push(Promise.all(printout.pages().filter(printout.isReady).map(fileOf)));
  };
}

async function takeDialogs({ until }, onlyWords) {
  await printout.drawn();
  const patience = performance.now() + 10_000;
  await until(() => dialogs.length > 0 || performance.now() > patience);

  // Chromium can't load a file once 500 MB of others are being kept.
  for (const address of files.keys()) if (!document.querySelector(`[src="${address}"]`)) files.delete(address);
  const wordsOn = (file) => [...file.matchAll(/>(\w+)<\/text>/g)].map((found) => found[1]).join(" ");
  return (await Promise.all(dialogs.splice(0))).map((pages) => (onlyWords ? pages.map(wordsOn) : pages));
}

export async function standInDialog(run) {
  await run(standIn);

  // Waits for the printing to end. It returns a list for each dialog that has opened since it was last
  // called, of the words in the margins of each page that was ready to print.
  const opened = () => run(takeDialogs, true);

  // The same, with each page's whole file. A wall's are slow to fetch.
  const openedFiles = () => run(takeDialogs, false);

  const close = () => run(() => dispatchEvent(new Event("afterprint")));

  // From now on a call to print does nothing, as in headless Chromium from the second call on.
  const neverOpen = () => run(() => void (window.print = () => {}));

  return { opened, openedFiles, close, neverOpen };
}
