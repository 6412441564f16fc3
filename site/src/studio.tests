import test_tabs { BrowserTab, open_blank_tab, open_tab }
import ./reading { FakeImages }
import ./svg_image { Images }

with test_tabs, Images = FakeImages {}

// One edit from each part of the page.
const edits = [
  ("Shape", "Broad"),
  ("Pierce", "Edging"),
  ("Comb", "Maat"),
  ("Hang", "Hang it from a larger beam"),
  ("Print", "Pendant"),
  ("Pattern book", "The feather of truth"),
]

fn click_both(tab: BrowserTab, first: Str, second: Str) {
  tab.click(first)
  tab.click(second)
}

fn printed(tab: BrowserTab) -> List<u8>? {
  click_both(tab, "Print", "Download SVG")
  tab.downloads().last()?.body
}

test "after each kind of edit, what outlasts a crash is enough to make the same print" {
  set_time_limit(5m)
  tab = open_tab("/")
  tab.set_frame_rate(1)
  tab.click("Slender")
  (part, control) = edits[each(0..edits.size)]
  click_both(tab, part, control)
  for key in ["ctrl+z", "ctrl+shift+z"][..each(0, 1, 2)] { tab.press(key) }

  restarted = open_tab("/", browser: "restarted")
  for key in tab.stored_keys(:unsent) { restarted.store(:unsent, key, tab.stored(:unsent, key)) }
  restarted.reload()
  expect printed(tab) is some(file) and printed(restarted) == file
}

test "a design that an older version saved is still there, and a later edit replaces it" {
  tab = open_blank_tab()
  tab.store(:local, "design", `{"tiers":[{"heart":{"size":12}}]}`)
  tab.visit("/")
  expect tab.value("Size") == "12"
  tab.click("Broad")
  tab.reload()
  expect tab.value("Size") == "12" and tab.attribute("Broad", "aria-pressed") == "true"
  click_both(tab, "Pattern book", "A fresh heart")
  tab.reload()
  expect tab.value("Size") == "55"
}
