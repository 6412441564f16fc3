import test_tabs { BrowserTab, becomes_true, css, role }
import ../support/fake_images { FakeImages }
import ../support/opening { open_print }
import ../support/reading { caption }
import ../support/working { click_all, download, enter_width }
import ../svg_image { Images }

with test_tabs, Images = FakeImages {}

fn open_six_pages() -> BrowserTab {
  tab = open_print()
  click_all(tab, ["A3", "Sideways"])
  enter_width(tab, "600")
  tab
}

// The map, the picture and the download all have to agree.
fn expect_shown(tab: BrowserTab, name: Str) {
  expect tab.texts(css(".map [aria-pressed=true]")) == [name]
  expect tab.attribute(css("#proof"), "alt") == "Garlands: Both inks, page {name}"
  file = download(tab)
  expect file.name == "feathers-garlands-{name}.svg" and file.text().contains(">{name}<")
}

test "the map has every page, and a click shows one" {
  tab = open_six_pages()
  expect tab.texts(css(".map button")) == ["A1", "A2", "B1", "B2", "C1", "C2"]
  expect_shown(tab, "A1")
  tab.click("Page B2")
  expect_shown(tab, "B2")
  click_all(tab, ["Pink sheet", "Plain black, to make a stencil"])
  expect download(tab).name == "feathers-garlands-pink-stencil-B2.svg"
}

test "the arrow keys move over the map, and stop at its edges" {
  tab = open_six_pages()
  tab.focus("Page A1")
  for (key, name) in [
    ("up", "A1"), ("left", "A1"), ("down", "B1"), ("right", "B2"), ("right", "B2"), ("down", "C2"),
    ("down", "C2"), ("left", "C1"), ("up", "B1"),
  ] {
    tab.press(key)
    expect tab.is_focused("Page {name}") and tab.texts(css(".map [aria-pressed=true]")) == [name]
  }

  expect_shown(tab, "B1")
}

test "when the chosen page ceases to exist A1 is shown, and stays" {
  tab = open_six_pages()
  tab.click("Page C2")
  click_all(tab, ["Shape", "Print"])
  expect_shown(tab, "C2")
  tab.click(each("Fit", "Border", "Picture only"))
  expect tab.texts(css(".map [aria-pressed=true]")).all(name => name == "A1")
  tab.click("Undo")
  expect_shown(tab, "A1")
}

test "a page that the next design also has stays chosen" {
  tab = open_six_pages()
  click_all(tab, ["Pattern book", "The long procession", "Collar", "Page C2"])

  // The procession's own garlands would have only two rows.
  click_all(tab, ["Pattern book", "A fresh heart"])
  expect_shown(tab, "C2")
}

test "the largest map fits beside a whole page, on a phone too" {
  set_time_limit(5m)
  tab = open_print()
  tab.resize(each(360, 1400), 740)
  click_all(tab, ["A4", each("Garlands", "Border")])
  enter_width(tab, "2000")
  expect not tab.overflows_horizontally(css("html, [role=tabpanel], .choices button"))
  expect becomes_true(
    20s,
    () => tab.is_visible(css("#proof")) and tab.bounding_box(css("#proof")).width > 50,
  )
  (page, frame) = (tab.bounding_box(css("#proof")), tab.bounding_box(css(".zoomable-frame")))
  expect (page.height - page.width * 297 / 210).abs() < 1
  expect page.width < frame.width + 1 and page.height < frame.height + 1
  expect not page.overlaps(tab.bounding_box(css(".map")))
  expect tab.bounding_boxes(css(".map button")).all(it => it.width > 12 and it.height > 12)
}

fn names_shown(tab: BrowserTab) -> List<Text> { tab.texts(css(".map span")) }

test "a map of 45 pages names only the chosen one and the one under the pointer" {
  set_time_limit(5m)
  tab = open_print()
  tab.click("A4")
  enter_width(tab, "2000")
  expect names_shown(tab) == ["A1"]
  tab.hover("Page C4")
  expect names_shown(tab) == ["A1", "C4"]
  tab.hover("Undo")
  tab.press_in("Page A1", "right")
  expect names_shown(tab) == ["A2"]

  // A screen reader still gets them all.
  for row in ["A", "B", "C", "D", "E"] {
    for column in 1..=9 { expect tab.count(role(:button, "Page {row}{column}")) == 1 }
  }
}

test "up to 12 pages, the map shows every name" {
  set_time_limit(5m)
  tab = open_six_pages()
  expect names_shown(tab) == ["A1", "A2", "B1", "B2", "C1", "C2"]
  click_all(tab, ["Border", "A4", "Upright"])
  enter_width(tab, "1080")
  expect caption(tab).ends_with(" 12 pages.") and names_shown(tab).size == 12
  enter_width(tab, "1081")
  expect caption(tab).ends_with(" 14 pages.") and names_shown(tab) == ["A1"]
}

test "on a phone, held either way, the zoom buttons keep off the page" {
  set_time_limit(5m)
  tab = open_print()
  (width, height) = each((390, 800), (320, 568), (740, 360), (844, 390))
  tab.resize(width, height)
  for (stock, way, typed, shape) in [
    ("A4", "Upright", "2000", 297.0 / 210),
    ("A3", "Sideways", "600", 297.0 / 420),
  ] {
    click_all(tab, [stock, way])
    enter_width(tab, typed)
    expect becomes_true(20s, () => {
      if not tab.is_visible(css("#proof")) { return false }
      box = tab.bounding_box(css("#proof"))
      box.width > 50 and (box.height - box.width * shape).abs() < 1
    })

    buttons = tab.bounding_boxes(css(".zoomable-buttons button"))
    expect buttons.size == 3
    for other in tab.bounding_boxes(css("#proof, .map, .easel > footer")) {
      expect not buttons.any(button => button.overlaps(other))
    }
  }

  tab.click("Zoom in")
  expect tab.attribute("Show all", "aria-disabled") == "false"
}
