import test_tabs { BrowserTab, css }
import ../support/opening { open_settled }
import ../support/reading { area_of, beam_angle, figures, is_balanced, saved_design }
import ../support/working { click_all, settle }

with test_tabs

fn click_at(tab: BrowserTab, x: F64, y: F64) {
  tab.point_at(css("#bench"), x, y)
  tab.pointer_down()
  tab.pointer_up()
}

test "a pierced heart rises, and the plume draws in" {
  tab = open_settled()
  solid = area_of(tab, "plume")
  tab.click("Pierce")
  tab.click(each("Net", "Rosette", "Edging", "Dusk"))
  expect beam_angle(tab) > 0 and tab.is_visible("Drawing in")
  settle()
  expect area_of(tab, "plume") < 0.95 * solid and is_balanced(tab)
}

test "a punch takes away its own area, on both sides unless the mirror is off" {
  tab = open_settled()
  tab.type("Size", "100")
  solid = area_of(tab, "heart")
  tab.click("Pierce")
  tab.click("Lozenge")
  tab.type("Punch size", "20")

  // Its corners are 0.12 of 36 mm from its middle, so it covers 2 × 4.32² mm².
  lozenge = 37.32
  click_at(tab, 0.5, -0.4)
  expect ((solid - area_of(tab, "heart")) - 2 * lozenge).abs() < 0.2
  click_at(tab, -0.5, -0.4)
  expect area_of(tab, "heart") == solid
  tab.click("Mirror")
  click_at(tab, 0.5, -0.4)
  expect ((solid - area_of(tab, "heart")) - lozenge).abs() < 0.2
  tab.click("Mend all punches")
  settle()
  expect area_of(tab, "heart") == solid and is_balanced(tab)
}

test "a click beside the heart leaves nothing to undo" {
  tab = open_settled()
  tab.click("Pierce")
  click_at(tab, 0.8, 0.8)
  expect tab.is_disabled("Undo")
}

test "the keyboard punches the same hole as the pointer" {
  tab = open_settled()
  solid = area_of(tab, "heart")
  tab.click("Pierce")
  for key in ["right", "right", "right", "right", "up", "enter"] {
    tab.press_in(css("#bench"), key)
  }

  expect area_of(tab, "heart") < solid
  click_at(tab, 0.4, -0.1)
  expect area_of(tab, "heart") == solid
}

// One hole in the middle, and a small pair beside it. The punch is left aimed at the right-hand
// one.
fn open_three_holes() -> BrowserTab {
  tab = open_settled()
  tab.click("Pierce")
  expect weight_after(tab, ["enter", "right", "right", "enter"]) == 1623.85
  tab
}

fn weight_after(tab: BrowserTab, keys: [Str]) -> F64 {
  for key in keys { tab.press_in(css("#bench"), key) }
  settle()
  figures(tab)[0]
}

fn holes_across(tab: BrowserTab) -> List<Int> {
  saved_design(tab).tiers[0].heart.punches.map(punch => punch.across)
}

test "a click in the middle hole, at its center or near its edge, leaves the pair beside it" {
  tab = open_three_holes()
  for _ in 0..each(1, 2) { tab.press_in(css("#bench"), "left") }
  expect weight_after(tab, ["enter"]) == 1562.32 and holes_across(tab) == [58, 42]
}

test "a click in one of a pair mends both, or with the mirror off just that one" {
  tab = open_three_holes()
  expect weight_after(tab, ["enter"]) == 1625.46 and holes_across(tab) == [50]
  tab.click("Undo")
  tab.click("Mirror")
  tab.press_in(css("#bench"), "enter")
  expect holes_across(tab) == [50, 42]
}

test "each punch is one Undo, and so is mending them all" {
  tab = open_three_holes()
  tab.click("Mend all punches")
  expect weight_after(tab, []) == 1688.61
  for weight in [1623.85, 1625.46, 1688.61] {
    tab.click("Undo")
    expect weight_after(tab, []) == weight
  }

  expect tab.is_disabled("Undo")
}

test "Mirror is shared with Comb, and neither it nor Punch size is an edit or is saved" {
  tab = open_settled()
  click_all(tab, ["Pierce", "Mirror"])
  tab.type("Punch size", "60")
  tab.click("Comb")
  expect not tab.is_checked("Mirror")
  tab.click("Pierce")
  expect tab.value("Punch size") == "60" and tab.is_disabled("Undo")
  tab.reload()
  tab.click("Pierce")
  expect tab.is_checked("Mirror") and tab.value("Punch size") == "35"
}
