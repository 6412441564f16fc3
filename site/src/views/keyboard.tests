// The page has three places to point at: the scales, the beads and the punch's bench. Whatever the
// pointer makes on one, the keys can make too.
import test_tabs { BrowserTab, css, wait }
import ../design/comb { Comb }
import ../design/design { Design, Tier }
import ../design/heart { Heart }
import ../design/outline { Handle, Outline, Setting }
import ../design/plume { Plume }
import ../geometry { Point }
import ../support/opening { open_with }
import ../support/reading { saved_design }
import ../support/working { click_all }

with test_tabs

table Arrow | across: Int | lower: Int {
  left      | -1          | 0
  right     | 1           | 0
  up        | 0           | -1
  down      | 0           | 1
}

const small = Heart { size: 0 }

fn design_in(tab: BrowserTab, opened: Design) -> Design {
  if tab.is_enabled("Undo") { saved_design(tab) } else { opened }
}

test "the keys take any comb along any path, on any plume" (
  plume: Plume,
  tool: Comb,
  is_mirrored: Bool,
  is_upper: Bool,
  path: [(Arrow, Bool); 5],
) {
  set_time_limit(10m)
  opened = Design { tiers: [Tier { heart: small, plume }, Tier { plume }] }
  (tab, beam) = (open_with(opened), if is_upper { 1 } else { 0 })
  wait(600ms)
  click_all(tab, ["Comb", "Beam {beam + 1}", tool.label])
  if plume.has_two_sides() and not is_mirrored { tab.click("Mirror") }

  var wanted = copy opened, at = Point(0, -0.7)
  for (arrow, is_pressed) in path {
    tab.press_in(css("#stage"), if is_pressed { "shift+{arrow.name}" } else { arrow.name })
    to = at + Point(F64(arrow.across), F64(arrow.lower)) * 0.06
    if is_pressed {
      tool.stroke(edit wanted.tiers[beam].plume, at, to, is_mirrored)
    }

    at = to
  }

  expect design_in(tab, opened) == wanted
}

test "the keys move a bead to the very next place, wherever it is" (
  outline: Outline,
  handle: Handle,
  arrow: Arrow,
) {
  set_time_limit(5m)
  opened = Design { tiers: [Tier { heart: Heart { ..small, outline } }] }
  tab = open_with(opened)
  tab.press_in("Move the {handle.name} with the arrow keys", "shift+{arrow.name}")

  var wanted = copy outline
  edit setting = wanted.settings[Int(handle)]
  setting = Setting {
    across: (setting.across + arrow.across).clamp(0, 100),
    down: (setting.down + arrow.lower).clamp(0, 100),
  }

  expect design_in(tab, opened).tiers[0].heart.outline.points() == wanted.points()
}

// These places are all well inside a plump heart.
type Offset = Int where -14 <= it <= 14

test "the keys punch at any place that the pointer can" (across: Offset, down: Offset) {
  set_time_limit(5m)
  tab = open_with(Design { tiers: [Tier { heart: small }] })
  tab.click("Pierce")
  tab.click("Mirror")
  tab.focus(css("#bench"))
  for arrow in Arrow.all {
    for _ in 0..max(0, arrow.across * across + arrow.lower * down) {
      tab.press("shift+{arrow.name}")
    }
  }

  tab.press("enter")
  punches = design_in(tab, Design {}).tiers[0].heart.punches
  expect punches.map(it => (it.across - 50, it.down - 50)) == [(across, down)]
}
