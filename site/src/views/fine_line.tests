import test_tabs { BrowserTab, css }
import ../reading { caption, click_all, enter_width, notices, open_print }

with test_tabs

const warning = "Under 0.2 mm, barbs may not print."

fn line(tab: BrowserTab) -> Text { tab.texts(css(".line"))[0] }
fn offers(tab: BrowserTab) -> List<Text> { tab.texts(css(".fine-line button")) }

test "the line follows the picture's size, with a warning under 0.2 mm" {
  tab = open_print()
  click_all(tab, ["Weighing", "A3", "Sideways"])
  expect line(tab) == "Finest line: 0.38 mm." and notices(tab) == [] and offers(tab) == []
  click_all(tab, ["A4", "Upright"])
  expect line(tab) == "Finest line: 0.18 mm." and notices(tab) == [warning]
}

test "on Picture only there's a warning and no button" {
  tab = open_print()
  expect line(tab) == "Finest line: 0.17 mm." and notices(tab) == [warning] and offers(tab) == []
}

test "the button gives the least Width that ends the warning, and one Undo brings back Fit" {
  tab = open_print()
  click_all(tab, ["A3", "Sideways"])
  expect caption(tab) == "293 × 266.2 mm on A3 sideways, 1 page."
  expect line(tab) == "Finest line: 0.12 mm." and notices(tab) == [warning]
  tab.click("Widen to 468 mm")
  expect caption(tab) == "468 × 425.2 mm on A3 sideways, 4 pages." and tab.value("Width") == "468"
  expect line(tab) == "Finest line: 0.20 mm." and notices(tab) == [] and offers(tab) == []
  tab.click("Undo")
  expect tab.attribute("Fit", "aria-pressed") == "true" and caption(tab).starts_with("293 ×")
  enter_width(tab, "467")
  expect line(tab) == "Finest line: 0.19 mm." and offers(tab) == ["Widen to 468 mm"]
}

test "when no Width would do, it suggests fewer repeats or beams" {
  set_time_limit(2m)
  tab = open_print()
  tab.click("Hang")
  for _ in 0..3 { tab.click("Hang it from a larger beam") }
  click_all(tab, ["Print", "Collar", "A3"])
  expect caption(tab) == "267 × 249.5 mm on A3 upright, 1 page."
  expect line(tab) == "Finest line: 0.01 mm." and offers(tab) == []
  expect notices(tab) == ["{warning} Try fewer repeats or beams."]
}

test "a held Width's line is the one that's printed" {
  tab = open_print()
  tab.click("A4")
  enter_width(tab, "2000")
  expect line(tab) == "Finest line: 0.62 mm."
}
