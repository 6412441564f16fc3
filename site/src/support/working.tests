// Works the page for a test, as a person would.
import test_tabs { BrowserTab, TestFile, wait }

// Waits until the scales are at rest.
pub fn settle() { wait(6s) }

pub fn click_all(tab: BrowserTab, labels: [Str]) {
  for label in labels { tab.click(label) }
}

pub fn enter_width(tab: BrowserTab, text: Str) {
  tab.type("Width", text)
  tab.press("enter")
}

pub fn download(tab: BrowserTab) -> TestFile {
  tab.click("Download SVG")
  tab.downloads().last() else panic("nothing was downloaded")
}
