// Opens the page for a test. Each tab draws few frames a second, since every one has to be run.
import json
import test_tabs { BrowserTab, TabStorageArea, open_blank_tab, open_tab }
import ../design/design { Design }
import ./working { settle }

// A page whose first weighing is over.
pub fn open_settled() -> BrowserTab {
  tab = open_tab("/")
  tab.set_frame_rate(5)
  settle()
  tab
}

// A page that shows a fresh heart's print.
pub fn open_print() -> BrowserTab {
  tab = open_tab("/")
  tab.set_frame_rate(1)
  tab.click("Print")
  tab
}

// A page that has just opened on a design's saved text. Today's page saves in `:unsent`, and older
// ones saved in `:local`.
pub fn open_saved(text: Str, area: TabStorageArea) -> BrowserTab {
  // Only a tab that has been to the page can store in `:unsent`.
  tab = if area == :unsent { open_tab("/") } else { open_blank_tab() }
  tab.store(area, "design", text)
  if area == :unsent { tab.reload() } else { tab.visit("/") }
  tab.set_frame_rate(5)
  tab
}

// A page that has just opened on this design.
pub fn open_with(design: Design) -> BrowserTab { open_saved(json.encode(design), :local) }
