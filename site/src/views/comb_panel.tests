import test_tabs { BrowserTab, css, wait }
import ../helpers { number }
import ../reading { beam_angle, is_balanced, open_settled, path_of, settle }

with test_tabs

// Down the right side of the plume.
fn begin_stroke(tab: BrowserTab) {
  tab.point_at(css("#stage"), 100, 70)
  tab.pointer_down()
  tab.point_at(css("#stage"), 110, 90)
}

test "the comb is under the pointer, in a wide window or a tall one" {
  tab = open_settled()
  tab.resize(each(1000, 1900), 800)
  begin_stroke(tab)
  center = ["cx", "cy"].map(name => number(tab.attribute(css(".comb"), name) else ""))
  expect Point(center[0], center[1]).distance(Point(110, 90)) < 1
}

test "combing changes the plume's shape and never its weight" {
  tab = open_settled()
  before = path_of(tab, "plume")
  tab.click("Comb")
  tab.click(each("Sweep", "Curl"))
  begin_stroke(tab)
  expect path_of(tab, "plume") != before and is_balanced(tab) and tab.count(css(".comb")) == 1
  tab.pointer_up()
  expect tab.count(css(".comb")) == 0
  tab.click("Shake it out")
  expect path_of(tab, "plume") == before
}

test "Escape takes back a stroke, and empty scales can't be combed" {
  tab = open_settled()
  before = path_of(tab, "plume")
  begin_stroke(tab)
  tab.press("escape")
  tab.pointer_up()
  expect path_of(tab, "plume") == before and tab.count(css(".comb")) == 0
  tab.click("Lift the heart")
  settle()
  begin_stroke(tab)
  tab.pointer_up()
  expect tab.is_disabled("Undo")
}

test "a new form grows from the root, until the beam is level again" {
  tab = open_settled()
  tab.click("Comb")
  tab.click(each("Fan", "Spiral", "Wings", "Maat"))
  wait(500ms)
  expect beam_angle(tab) < 0
  settle()
  expect is_balanced(tab)
}

test "each slider and kind of feather changes the plume, which stays balanced" {
  tab = open_settled()
  tab.click("Comb")
  var seen = Set.of([path_of(tab, "plume")])
  for (slider, setting) in [("Feathers", "9"), ("Spread", "100"), ("Tip curl", "0")] {
    tab.type(slider, setting)
    expect seen.add(path_of(tab, "plume")) and is_balanced(tab)
  }

  for vane in ["Falcon", "Hoopoe", "Peacock"] {
    tab.click(vane)
    expect seen.add(path_of(tab, "plume")) and is_balanced(tab)
  }
}

test "pressing the form that a plume already has keeps its combing" {
  tab = open_settled()
  tab.click("Comb")
  begin_stroke(tab)
  tab.pointer_up()
  combed = path_of(tab, "plume")
  tab.click("Lotus")
  expect tab.is_enabled("Shake it out") and path_of(tab, "plume") == combed
}

test "the keyboard can comb" {
  tab = open_settled()
  tab.click("Comb")
  for _ in 0..2 { tab.press("shift+tab") }
  expect tab.is_focused(css("#stage"))
  start = tab.bounding_box(css(".comb"))
  expect start.overlaps(tab.bounding_box(css("[data-part=plume]")))
  for _ in 0..2 { tab.press("right") }
  expect tab.bounding_box(css(".comb")).x > start.x and tab.is_disabled("Shake it out")
  tab.press("shift+right")
  expect tab.is_enabled("Shake it out") and is_balanced(tab)
  tab.press("tab")
  expect tab.count(css(".comb")) == 0
}
