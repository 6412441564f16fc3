// Stands in for the print dialog, and gives the page `printWhile`. That returns a list for each dialog
// that opens, of the files that were ready to print. Like pageTools, it's sent to the browser as text.
export function watchDialogs({ keepFiles, fileOf }) {
  keepFiles();
  window.print = () => {
    const ready = [...document.querySelectorAll(".printout img")].filter((image) => image.complete && image.naturalWidth > 0);
    dialogs.push(Promise.all(ready.map(fileOf)));
  };

  window.printWhile = async ({ until, press }, meanwhile) => {
    window.dialogs = [];
    await press("Print all pages");
    await meanwhile();
    await until(() => dialogs.length > 0 && !document.querySelector("button[aria-busy=true]"), "the dialog");
    return Promise.all(dialogs);
  };
}
