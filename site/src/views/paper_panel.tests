import test_tabs
import ../design/paper { Paper }
import ../support/fake_images { FakeImages }
import ../support/opening { open_print }
import ../support/reading { caption, notices, saved_design }
import ../support/working { click_all, download, enter_width }
import ../svg_image { Images }

with test_tabs, Images = FakeImages {}

const refusal = "A Width is a whole number from 50 to 2000."

test "at Fit, the picture is as wide as one page has room for" {
  tab = open_print()
  click_all(tab, ["Weighing", "A3", "Sideways"])
  expect caption(tab) == "378 × 266.6 mm on A3 sideways, 1 page."
  file = download(tab)
  expect file.name == "feathers-weighing-A1.svg"
  expect file.text().contains(`width="420mm" height="297mm"`)
  expect file.text().contains("translate(210,152) scale(0.9,")
  click_all(tab, ["A4", "Upright"])
  expect caption(tab) == "180 × 126.9 mm on A4 upright, 1 page."
  click_all(tab, ["Pendant", "Letter"])
  expect caption(tab) == "185 × 137.4 mm on Letter upright, 1 page."
  expect download(tab).text().contains(`width="215.9mm" height="279.4mm"`)
  click_all(tab, ["Tabloid", "Sideways"])
  expect download(tab).text().contains(`width="431.8mm" height="279.4mm"`)
}

test "a typed Width takes effect, and anything else is refused and changes nothing" {
  tab = open_print()
  click_all(tab, ["Border", "A4", "Sideways"])
  enter_width(tab, "801")
  expect caption(tab) == "801 × 202 mm on A4 sideways, 6 pages."
  enter_width(tab, "802")
  for text in ["49", "2001", "600.5", "wide", ""] {
    enter_width(tab, text)
    expect tab.is_visible(refusal) and tab.value("Width") == "802"
    expect caption(tab) == "802 × 202.2 mm on A4 sideways, 8 pages."
  }

  tab.click("Undo")
  expect tab.value("Width") == "801" and not tab.is_visible(refusal)
  tab.click("Fit")
  expect caption(tab) == "267 × 67.3 mm on A4 sideways, 1 page." and tab.value("Width") == ""
}

test "a Width may be typed with its comma, but only in the right place" {
  tab = open_print()
  click_all(tab, ["Collar", "Tabloid", "Sideways", "Blue sheet", "Plain black, to make a stencil"])
  for (text, is_refused) in [("1,000", false), ("10,00", true)] {
    enter_width(tab, text)
    expect caption(tab) == "1,000 × 934.5 mm on Tabloid sideways, 12 pages."
    expect tab.value("Width") == "1000" and tab.is_visible(refusal) == is_refused
  }
}

test "Ctrl+Z in the Width field undoes a Width that has been entered" {
  tab = open_print()
  tab.click("A4")
  enter_width(tab, "600")
  tab.press_in("Width", "ctrl+z")
  expect saved_design(tab).paper == Paper { stock: :a4 }
  tab.press_in("Width", "ctrl+shift+z")
  expect saved_design(tab).paper == Paper { stock: :a4, width: 600 }
}

test "a Width that needs too many pages is held, and takes effect once it can" {
  set_time_limit(2m)
  tab = open_print()
  tab.click("A4")
  enter_width(tab, "2000")
  for _ in 0..2 {
    expect caption(tab) == "1,469 × 1,334.7 mm on A4 upright, 45 pages."
    expect notices(tab).has("Held at 1,469 mm, since any wider would need more than 48 pages.")
    expect tab.value("Width") == "2000"
    tab.reload()
    tab.click("Print")
  }

  tab.click("A3")
  expect caption(tab) == "2,000 × 1,817.1 mm on A3 upright, 40 pages."
  expect not notices(tab).any(notice => notice.starts_with("Held"))
  click_all(tab, ["Pattern book", "Two peacocks"])
  expect saved_design(tab).paper == Paper { stock: :a3, width: 2000 }
  expect saved_design(tab).print.layout == :collar and tab.value("Width") == "2000"
}
