import test_tabs { BrowserTab, css, in_row, wait }
import ../design/pattern_book { Sample }
import ../helpers { number }
import ../support/fake_images { FakeImages }
import ../support/opening { open_settled }
import ../support/reading {
  beam_angle, is_balanced, path_of, saved_design, second_path, second_plume,
}
import ../support/working { click_all, settle }
import ../svg_image { Images }

with test_tabs, Images = FakeImages {}

// Down the right side of the plume.
fn begin_stroke(tab: BrowserTab) {
  tab.point_at(css("#stage"), 100, 70)
  tab.pointer_down()
  tab.point_at(css("#stage"), 110, 90)
}

test "the comb is under the pointer, in a wide window or a tall one" {
  tab = open_settled()
  tab.resize(each(1000, 1900), 800)
  begin_stroke(tab)
  center = ["cx", "cy"].map(name => number(tab.attribute(css(".comb"), name) else ""))
  expect Point(center[0], center[1]).distance(Point(110, 90)) < 1
}

test "combing changes the plume's shape and never its weight" {
  tab = open_settled()
  tab.click("Comb")
  tab.type("Boldness", each("0", "100"))
  settle()
  before = path_of(tab, "plume")
  tab.click(each("Sweep", "Curl"))
  begin_stroke(tab)
  expect path_of(tab, "plume") != before and is_balanced(tab) and tab.count(css(".comb")) == 1
  tab.pointer_up()
  expect tab.count(css(".comb")) == 0
  tab.click("Shake it out")
  expect path_of(tab, "plume") == before
}

test "Escape takes back a stroke, and empty scales can't be combed" {
  tab = open_settled()
  before = path_of(tab, "plume")
  begin_stroke(tab)
  tab.press("escape")
  tab.pointer_up()
  expect path_of(tab, "plume") == before and tab.count(css(".comb")) == 0
  tab.click("Lift the heart")
  settle()
  begin_stroke(tab)
  tab.pointer_up()
  expect tab.is_disabled("Undo")
}

test "a new form grows from the root, until the beam is level again" {
  tab = open_settled()
  tab.click("Comb")
  tab.click(each("Fan", "Spiral", "Wings", "Maat"))
  wait(500ms)
  expect beam_angle(tab) < 0
  settle()
  expect is_balanced(tab)
}

test "each slider and kind of feather changes the plume, which stays balanced" {
  tab = open_settled()
  tab.click("Comb")
  var seen = Set.of([path_of(tab, "plume")])
  for (slider, setting) in [
    ("Feathers", "9"), ("Spread", "100"), ("Tip curl", "0"), ("Boldness", "100"),
  ] {
    tab.type(slider, setting)
    expect seen.add(path_of(tab, "plume")) and is_balanced(tab)
  }

  for vane in ["Falcon", "Hoopoe", "Peacock"] {
    tab.click(vane)
    expect seen.add(path_of(tab, "plume")) and is_balanced(tab)
  }
}

test "pressing the form that a plume already has keeps its combing" {
  tab = open_settled()
  tab.click("Comb")
  begin_stroke(tab)
  tab.pointer_up()
  combed = path_of(tab, "plume")
  tab.click("Lotus")
  expect tab.is_enabled("Shake it out") and path_of(tab, "plume") == combed
}

test "the keyboard can comb" {
  tab = open_settled()
  tab.click("Comb")
  for _ in 0..2 { tab.press("shift+tab") }
  expect tab.is_focused(css("#stage"))
  start = tab.bounding_box(css(".comb"))
  expect start.overlaps(tab.bounding_box(css("[data-part=plume]")))
  for _ in 0..2 { tab.press("right") }
  expect tab.bounding_box(css(".comb")).x > start.x and tab.is_disabled("Shake it out")
  tab.press("shift+right")
  expect tab.is_enabled("Shake it out") and is_balanced(tab)
  tab.press("tab")
  expect tab.count(css(".comb")) == 0
}

test "a drag of Boldness is one Undo, and only the pattern book resets it" {
  set_time_limit(5m)
  tab = open_settled()
  tab.resize(1400, 1100)
  tab.click("Comb")
  expect tab.texts(css(".slider")) == ["Feathers", "Spread", "Tip curl", "Boldness"]

  // The middle of the thumb stops 8 pixels short of each end.
  travel = tab.bounding_box("Boldness").width - 16
  tab.point_at("Boldness", 8, 8)
  tab.pointer_down()
  for share in [0.2, 0.4, 0.6] { tab.point_at("Boldness", 8 + share * travel, 8) }
  tab.pointer_up()
  tab.click("Undo")
  expect tab.value("Boldness") == "0" and tab.is_disabled("Undo")
  tab.click("Redo")
  expect tab.value("Boldness") == "60"
  settle()
  begin_stroke(tab)
  tab.pointer_up()
  for label in ["Shake it out", "Maat", "Falcon"] {
    tab.click(label)
    expect tab.value("Boldness") == "60"
  }

  tab.reload()
  tab.click("Comb")
  expect tab.value("Boldness") == "60"
  expect saved_design(tab).tiers[0].plume == Plume { ..Form.maat.plume(:pointed), boldness: 60 }
  click_all(tab, ["Pattern book", "The feather of truth"])
  expect tab.value("Boldness") == "0"
}

test "no design in the pattern book is bold" {
  expect each(Sample.all).design().tiers.all(tier => tier.plume.boldness == 0)
}

fn first_path(tab: BrowserTab) -> Text? {
  tab.attribute(css("[data-part=plume]:not(:last-of-type)"), "d")
}

test "a new beam's plume has a Boldness of its own, and a twin follows the side that it mirrors" {
  set_time_limit(2m)
  tab = open_settled()
  click_all(tab, ["Comb", "Maat"])
  tab.type("Boldness", "100")
  settle()
  bold = path_of(tab, "plume")
  click_all(tab, ["Hang", "Hang it from a larger beam", "Comb"])
  settle()
  expect tab.value("Boldness") == "0"
  plain = second_path(tab)
  tab.type("Boldness", "30")
  expect first_path(tab) == bold and second_path(tab) != plain
  tab.click("Hang")
  tab.click(in_row("Beam 2", "Twin"))
  settle()
  expect first_path(tab) == bold and second_path(tab) == bold
  expect (tab.attribute(css(second_plume), "transform") else "").contains("scale(-")
  tab.click("Comb")
  expect tab.value("Boldness") == "100"
}
