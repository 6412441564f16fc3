import test_tabs { BrowserTab, css, wait }
import ../support/opening { open_saved, open_settled }
import ../support/reading { area_of, beam_angle, is_balanced, path_of }
import ../support/working { settle }

with test_tabs

fn pull_cheek(tab: BrowserTab) {
  tab.point_at(css("#bench"), 1.0, -0.35)
  tab.pointer_down()
  tab.point_at(css("#bench"), 1.1, -0.3)
  tab.point_at(css("#bench"), 1.2, -0.3)
}

test "a plumper heart tips the beam and earns more plume, and one Undo takes it back" {
  tab = open_settled()
  before = area_of(tab, "heart")
  pull_cheek(tab)
  tab.pointer_up()
  expect area_of(tab, "heart") > 1.05 * before and beam_angle(tab) < 0
  settle()
  expect is_balanced(tab)
  tab.click("Undo")
  settle()
  expect area_of(tab, "heart") == before and is_balanced(tab) and tab.is_disabled("Undo")
  tab.press("ctrl+shift+z")
  expect area_of(tab, "heart") > 1.05 * before and tab.is_disabled("Redo")
}

test "Escape or Undo in the middle of a drag lets go of the handle" {
  tab = open_settled()
  before = path_of(tab, "heart")
  pull_cheek(tab)
  tab.press(each("escape", "ctrl+z"))
  tab.point_at(css("#bench"), 0.8, -0.2)
  tab.pointer_up()
  settle()
  expect path_of(tab, "heart") == before and is_balanced(tab) and tab.is_disabled("Undo")
}

test "a second finger is ignored, and an interrupted touch changes nothing" {
  tab = open_settled()
  before = path_of(tab, "heart")
  tab.finger_down(css("#bench"), 1.0, -0.35)
  tab.finger_down(css("#bench"), 0.0, 0.9, finger: 2)
  tab.finger_move(css("#bench"), 0.4, 1.1, finger: 2)
  expect path_of(tab, "heart") == before
  tab.finger_move(css("#bench"), 1.2, -0.2)
  expect path_of(tab, "heart") != before
  tab.cancel_touch()
  expect path_of(tab, "heart") == before
}

test "the arrow keys move a handle" {
  tab = open_settled()
  before = area_of(tab, "heart")
  tab.press_in("Move the cleft with the arrow keys", "down")
  expect area_of(tab, "heart") < before and tab.attribute("Plump", "aria-pressed") == "false"
}

test "a heart's ink goes with the square of its size" {
  tab = open_settled()
  tab.type("Size", "0")
  smallest = area_of(tab, "heart")
  tab.type("Size", "100")
  settle()
  expect (area_of(tab, "heart") / smallest).is_near(6.612, 0.01) and is_balanced(tab)
}

test "the design outlasts a reload, and two tabs share it without undoing each other" {
  (first, second) = (open_settled(), open_settled())
  first.click("Slender")
  second.click("Broad")
  wait(1s)
  expect first.attribute("Broad", "aria-pressed") == "true" and first.is_disabled("Undo")
  second.click("Undo")
  first.reload()
  expect first.attribute("Slender", "aria-pressed") == "true"
}

test "the page still works when its storage is full, or holds a design with no beams" {
  tab = open_saved(`{"tiers":[]}`, each(:local, :unsent))
  tab.set_storage_full(true)
  tab.click("Swept")
  settle()
  expect tab.attribute("Swept", "aria-pressed") == "true" and is_balanced(tab)
}

test "Escape lets go of a slider, even if the hand moves again" {
  tab = open_settled()
  tab.point_at("Size", 130, 8)
  tab.pointer_down()
  tab.point_at("Size", 200, 8)
  expect tab.value("Size") != "55"
  tab.press("escape")
  tab.point_at("Size", 204, 8)
  tab.pointer_up()
  expect tab.value("Size") == "55" and tab.is_disabled("Undo")
}
