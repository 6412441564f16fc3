import test_tabs { css, wait }
import ../reading { beam_angle, comb, is_balanced, open_settled, path_of, settle }

with test_tabs

test "combing changes the plume's shape and never its weight" {
  tab = open_settled()
  before = path_of(tab, "plume")
  tab.click("Comb")
  tab.click(each("Sweep", "Curl"))
  comb(tab, 0)
  expect path_of(tab, "plume") != before and is_balanced(tab) and tab.count(css(".comb")) == 1
  tab.pointer_up()
  expect tab.count(css(".comb")) == 0
  tab.click("Shake it out")
  expect path_of(tab, "plume") == before
}

test "Escape takes back a stroke, and empty scales can't be combed" {
  tab = open_settled()
  before = path_of(tab, "plume")
  comb(tab, 0)
  tab.press("escape")
  tab.pointer_up()
  expect path_of(tab, "plume") == before and tab.count(css(".comb")) == 0
  tab.click("Lift the heart")
  settle()
  comb(tab, 0)
  tab.pointer_up()
  expect tab.is_disabled("Undo")
}

test "a new form grows from the root, until the beam is level again" {
  tab = open_settled()
  tab.click("Comb")
  tab.click(each("Fan", "Spiral", "Wings", "Maat"))
  wait(500ms)
  expect beam_angle(tab) < 0
  settle()
  expect is_balanced(tab)
}

test "each slider and kind of feather changes the plume, which stays balanced" {
  tab = open_settled()
  tab.click("Comb")
  var seen = Set.of([path_of(tab, "plume")])
  for (slider, setting) in [("Feathers", "9"), ("Spread", "100"), ("Tip curl", "0")] {
    tab.type(slider, setting)
    expect seen.add(path_of(tab, "plume")) and is_balanced(tab)
  }

  for vane in ["Falcon", "Hoopoe", "Peacock"] {
    tab.click(vane)
    expect seen.add(path_of(tab, "plume")) and is_balanced(tab)
  }
}
