import test_tabs { becomes_true, css, open_tab }
import ../design/print { Layout, Print }
import ../helpers { number }
import ../support/fake_images { FakeImages }
import ../support/opening { open_print, open_settled }
import ../support/reading { path_of, saved_design }
import ../support/working { click_all, download, settle }
import ../svg_image { Images }

with test_tabs, Images = FakeImages {}

const pink = "rgb(255,72,176)"
const blue = "rgb(56,102,228)"
const stencil_switch = "Plain black, to make a stencil"

test "the print has the heart and the plume from the scales, and each ink's sheet has its own" {
  tab = open_settled()
  (heart, plume) = (path_of(tab, "heart"), path_of(tab, "plume"))
  tab.click("Print")
  tab.click("Border")
  (choice, name, has_pink, has_blue) = each(
    ("Both inks", "feathers-border.svg", true, true),
    ("Pink sheet", "feathers-border-pink.svg", true, false),
    ("Blue sheet", "feathers-border-blue.svg", false, true),
  )
  tab.click(choice)
  file = download(tab)
  expect file.name == name
  expect [heart, pink].all(it => file.text().contains(it) == has_pink)
  expect [plume, blue].all(it => file.text().contains(it) == has_blue)
}

test "a stencil is black and in register, and the print doesn't stay so" {
  tab = open_settled()
  tab.click("Print")
  tab.click("Pink sheet")
  tab.click(stencil_switch)
  stencil = download(tab).text()
  expect stencil.contains("rgb(0,0,0)") and not stencil.contains(pink)
  expect stencil.contains(`multiply" transform="translate(0,0)`)
    and stencil.contains(`fill-opacity="0"`)
  tab.click("Both inks")
  tab.type("Off register", "50")
  tab.type("Grain", "25")
  both = download(tab).text()
  expect both.contains(pink) and not both.contains("rgb(0,0,0)")
  expect both.contains(`multiply" transform="translate(5,3)`)
    and both.contains(`fill-opacity="0.25"`)
}

test "a print that's pulled while the plume is growing has the whole plume" {
  tab = open_tab("/")
  tab.set_frame_rate(5)
  tab.click("Print")
  early = download(tab).text()
  tab.click("Shape")
  settle()
  expect early.contains(path_of(tab, "plume"))
}

test "the caption gives the file's size" {
  tab = open_settled()
  tab.click("Print")
  tab.click("Border")
  tab.type("Repeats", "5")
  height = (download(tab).text().cut_text(`width="420mm" height="`).1 else "").cut('m').0
  rounded = (height.to_float() else 0).to_fixed(0)
  expect tab.texts(css(".caption")) == ["420 × {rounded} mm. Strips join end to end."]
}

test "the controls for repeats change the print" {
  tab = open_settled()
  tab.click("Print")
  tab.click("Collar")
  tab.type("Repeats", "1")
  tab.type("Overlap", "90")
  tab.click("Pink sheet")
  tab.click("Face alternate ways")
  stamps = download(tab).text().split('<').list().filter(tag => tag.starts_with("use "))

  // Each ornament is stamped once for its fittings, and once for its loads.
  expect stamps.size == 2 * (4 + 6) and not stamps.any(tag => tag.contains("scale(-"))
  expect saved_design(tab).print
    == Print { layout: :collar, pairs: 1, overlap: 90, alternates: false }
}

test "the pink stencil of a weighing has nothing but black and white" {
  tab = open_settled()
  click_all(tab, ["Print", "Weighing", "Pink sheet", stencil_switch])
  stencil = download(tab).text()
  colors = Set.of(stencil.split_text("rgb(")[1..].map(rest => Text(rest.cut(')').0)))
  expect colors.keys().sorted() == ["0,0,0", "255,255,255"]
}

test "the screen shows the whole sheet, in the file's own proportions" {
  set_time_limit(5m)
  tab = open_settled()
  tab.resize(each(360, 1400), 740)
  tab.click("Print")
  for layout in Layout.all {
    tab.click(layout.label)
    height = number((download(tab).text().cut_text(`viewBox="0 0 4200 `).1 else "").cut('"').0)

    // The image has no size of its own until it has loaded.
    expect becomes_true(20s, () => {
      if not tab.is_visible(css("#proof")) { return false }
      box = tab.bounding_box(css("#proof"))
      (box.height - box.width * height / 4200).abs() < 1
    })

    (shown, frame) = (tab.bounding_box(css("#proof")), tab.bounding_box(css(".zoomable-frame")))
    expect shown.width < frame.width + 1 and shown.height < frame.height + 1
  }
}

test "the chosen sheet outlasts another step, but isn't an edit and isn't saved" {
  tab = open_print()
  click_all(tab, ["Blue sheet", stencil_switch])
  expect not tab.is_visible("Grain") and not tab.is_visible("Off register")
  tab.click("Both inks")
  expect tab.is_visible("Grain") and tab.value("Grain") == "70"
  expect tab.is_visible("Off register") and tab.value("Off register") == "30"
  click_all(tab, ["Pink sheet", "Shape", "Print"])
  expect tab.is_checked(stencil_switch) and tab.is_disabled("Undo")
  expect download(tab).name == "feathers-garlands-pink-stencil.svg"
  tab.reload()
  tab.click("Print")
  expect tab.attribute("Both inks", "aria-pressed") == "true"
  tab.click("Pink sheet")
  expect not tab.is_checked(stencil_switch)
}
