import test_tabs { BrowserTab, css, in_row }
import ../helpers { number }
import ../support/fake_images { FakeImages }
import ../support/opening { open_print }
import ../support/reading { caption, notices, path_of, saved_design }
import ../support/working { click_all, download, enter_width, settle }
import ../svg_image { Images }

with test_tabs, Images = FakeImages {}

const too_fine = "Under 0.2 mm, barbs may not print."
const bolder = "More Boldness may help."
const warning = "{too_fine} {bolder}"

fn line(tab: BrowserTab) -> Text { tab.texts(css(".line"))[0] }
fn offers(tab: BrowserTab) -> List<Text> { tab.texts(css(".fine-line button")) }

test "the line follows the picture's size, with a warning under 0.2 mm" {
  tab = open_print()
  click_all(tab, ["Weighing", "A3", "Sideways"])
  expect line(tab) == "Finest line: 0.38 mm." and notices(tab) == [] and offers(tab) == []
  click_all(tab, ["A4", "Upright"])
  expect line(tab) == "Finest line: 0.18 mm." and notices(tab) == [warning]
}

test "on Picture only there's a warning and no button" {
  tab = open_print()
  expect line(tab) == "Finest line: 0.17 mm." and notices(tab) == [warning] and offers(tab) == []
}

test "Widen gives the least Width that ends the warning, and one Undo brings back Fit" {
  tab = open_print()
  click_all(tab, ["A3", "Sideways"])
  expect caption(tab) == "293 × 266.2 mm on A3 sideways, 1 page."
  expect line(tab) == "Finest line: 0.12 mm." and notices(tab) == [warning]
  tab.click("Widen to 468 mm")
  expect caption(tab) == "468 × 425.2 mm on A3 sideways, 4 pages." and tab.value("Width") == "468"
  expect line(tab) == "Finest line: 0.20 mm." and notices(tab) == [] and offers(tab) == []
  tab.click("Undo")
  expect tab.attribute("Fit", "aria-pressed") == "true" and caption(tab).starts_with("293 ×")
  enter_width(tab, "467")
  expect line(tab) == "Finest line: 0.19 mm." and offers(tab) == ["Widen to 468 mm"]
}

test "when no Width would do, the warning suggests fewer repeats or beams" {
  set_time_limit(2m)
  tab = open_print()
  tab.click("Hang")
  for _ in 0..3 { tab.click("Hang it from a larger beam") }
  click_all(tab, ["Print", "Collar", "A3"])
  expect caption(tab) == "267 × 249.5 mm on A3 upright, 1 page."
  expect line(tab) == "Finest line: 0.01 mm." and offers(tab) == []
  expect notices(tab) == ["{too_fine} Try fewer repeats or beams. {bolder}"]
}

test "a held Width's line is the one that's printed" {
  tab = open_print()
  tab.click("A4")
  enter_width(tab, "2000")
  expect line(tab) == "Finest line: 0.62 mm."
}

fn line_in_mm(tab: BrowserTab) -> F64 { number(line(tab).words().list()[2]) }

fn set_boldness(tab: BrowserTab, boldness: Str) {
  tab.click("Comb")
  tab.type("Boldness", boldness)
  tab.click("Print")
}

test "the line follows Boldness, and back at 0 the file is as it was" {
  set_time_limit(2m)
  tab = open_print()
  tab.click("Weighing")
  before = download(tab)
  expect line(tab) == "Finest line: 0.43 mm."
  set_boldness(tab, "50")
  expect 0.55 <= line_in_mm(tab) <= 0.75
  set_boldness(tab, "100")
  expect 0.75 <= line_in_mm(tab) <= 1.0
  plume = saved_design(tab).tiers[0].plume
  expect plume.form == :lotus and plume.vane == :round and plume.feathers == 5
  bold = download(tab)
  tab.click("Comb")
  settle()
  expect bold.text().contains(path_of(tab, "plume")) and bold != before
  set_boldness(tab, "0")
  expect download(tab) == before
}

test "at full Boldness the garlands will print on one page of A3" {
  tab = open_print()
  click_all(tab, ["A3", "Sideways"])
  set_boldness(tab, "100")
  expect caption(tab).ends_with("on A3 sideways, 1 page.") and line_in_mm(tab) >= 0.2
  expect notices(tab) == [] and offers(tab) == []
}

test "on A4 bold garlands are still too fine, and at 100 only a Width is offered" {
  tab = open_print()
  tab.click("A4")
  set_boldness(tab, "99")
  expect notices(tab) == [warning]
  set_boldness(tab, "100")
  expect notices(tab) == [too_fine]
  [offer] = offers(tab) else panic("there should be one offer")
  expect 200 <= number(offer.words().list()[2]) <= 280
  tab.click(offer)
  expect line(tab) == "Finest line: 0.20 mm." and notices(tab) == [] and offers(tab) == []
}

test "Boldness is suggested until every plume that hangs is at 100" {
  set_time_limit(2m)
  tab = open_print()
  tab.type("Repeats", "5")
  set_boldness(tab, "100")
  expect notices(tab) == [too_fine]
  click_all(tab, ["Hang", "Hang it from a larger beam", "Print"])
  expect notices(tab) == [warning]
  for answer in ["Twin", "Heart"] {
    click_all(tab, ["Hang", in_row("Beam 2", answer), "Print"])
    expect notices(tab) == [too_fine]
  }

  click_all(tab, ["Hang", in_row("Beam 2", "Plume")])
  set_boldness(tab, "100")
  expect notices(tab) == [too_fine]
  click_all(tab, ["Comb", "Beam 1"])
  set_boldness(tab, "99")
  expect notices(tab) == [warning]
}
