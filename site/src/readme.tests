// The example in README.md, step by step.
import test_tabs { css }
import ./support/fake_images { FakeImages }
import ./support/opening { open_settled }
import ./support/reading { caption, notices }
import ./support/working { click_all, download }
import ./svg_image { Images }

with test_tabs, Images = FakeImages {}

test "README.md's first print has the figures and the file names that it says" {
  set_time_limit(2m)
  tab = open_settled()
  expect tab.texts(css(".ledger b, .verdict")) == ["1,688.61 mm²", "Level", "1,688.61 mm²"]
  click_all(tab, ["Print", "A3", "Sideways"])
  expect caption(tab) == "293 × 266.2 mm on A3 sideways, 1 page."
  expect tab.is_visible("Finest line: 0.12 mm.") and notices(tab)[0].contains("barbs may not print")
  tab.click("Widen to 468 mm")
  expect caption(tab) == "468 × 425.2 mm on A3 sideways, 4 pages."
  expect tab.is_visible("Finest line: 0.20 mm.") and tab.is_enabled("Print all pages")
  expect tab.texts(css(".map button")) == ["A1", "A2", "B1", "B2"]
  for (label, name) in [
    ("Pink sheet", "feathers-garlands-pink-A1.svg"),
    ("Blue sheet", "feathers-garlands-blue-A1.svg"),
    ("Plain black, to make a stencil", "feathers-garlands-blue-stencil-A1.svg"),
  ] {
    tab.click(label)
    expect download(tab).name == name
  }
}
