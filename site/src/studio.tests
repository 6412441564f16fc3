import test_tabs { BrowserTab, open_tab }
import ./support/fake_images { FakeImages }
import ./support/opening { open_saved }
import ./support/working { click_all, download }
import ./svg_image { Images }

with test_tabs, Images = FakeImages {}

// One edit from each part of the page.
const edits = [
  ("Shape", "Broad"),
  ("Pierce", "Edging"),
  ("Comb", "Maat"),
  ("Hang", "Hang it from a larger beam"),
  ("Print", "Pendant"),
  ("Pattern book", "The feather of truth"),
]

fn printed(tab: BrowserTab) -> List<u8> {
  tab.click("Print")
  download(tab).body
}

test "after each kind of edit, what outlasts a crash is enough to make the same print" {
  set_time_limit(5m)
  tab = open_tab("/")
  tab.set_frame_rate(1)
  tab.click("Slender")
  (part, control) = edits[each(0..edits.size)]
  click_all(tab, [part, control])
  for key in ["ctrl+z", "ctrl+shift+z"][..each(0, 1, 2)] { tab.press(key) }

  restarted = open_tab("/", browser: "restarted")
  for key in tab.stored_keys(:unsent) { restarted.store(:unsent, key, tab.stored(:unsent, key)) }
  restarted.reload()
  expect printed(restarted) == printed(tab)
}

test "a design that an older version saved is still there, and a later edit replaces it" {
  tab = open_saved(`{"tiers":[{"heart":{"size":12}}]}`, :local)
  expect tab.value("Size") == "12"
  tab.click("Broad")
  tab.reload()
  expect tab.value("Size") == "12" and tab.attribute("Broad", "aria-pressed") == "true"
  click_all(tab, ["Pattern book", "A fresh heart"])
  tab.reload()
  expect tab.value("Size") == "55"
}
