import test_tabs { css }
import ../design/design { Design, Tier }
import ../design/heart { Heart }
import ../design/print { Print }
import ../steps { Step }
import ../support/fake_images { FakeImages }
import ../support/opening { open_with }
import ../svg_image { Images }

with test_tabs, Images = FakeImages {}

test "pressing any choice that's already made changes nothing" (design: Design, step: Step) {
  set_time_limit(5m)
  tab = open_with(design)
  tab.click(step.label)
  for row in 1..=tab.count(css("[role=tabpanel] > *")) {
    lit = css("[role=tabpanel] > :nth-child({row}) [aria-pressed=true]")
    if tab.count(lit) == 0 { continue }
    tab.click(lit)
    expect tab.is_disabled("Undo")
  }
}

test "once a slider's drag is called off, the rest of it does nothing" {
  set_time_limit(5m)
  heart = Heart { size: 20, pattern: :edging }
  tab = open_with(Design { tiers: [Tier { heart }], print: Print { layout: :border } })
  tab.resize(1400, 1100)
  tab.click(Step.all[each(0..Step.all.size)].label)
  key = each("escape", "ctrl+z")

  // The punch's size is no part of the design, so there's nothing of it to take back.
  for label in tab.texts(css(".slider")).filter(it => it != "Punch size") {
    (before, width) = (tab.value(label), tab.bounding_box(label).width)
    tab.point_at(label, 0.7 * width, 8)
    tab.pointer_down()
    tab.point_at(label, 0.8 * width, 8)
    expect tab.value(label) != before
    tab.press(key)
    tab.point_at(label, 0.95 * width, 8)
    tab.point_at(label, 0.9 * width, -60)
    tab.pointer_up()
    expect tab.value(label) == before and tab.is_disabled("Undo")

    // It works again afterward.
    tab.press_in(label, "right")
    expect tab.value(label) != before
    tab.click("Undo")
  }
}

test "every slider shows its number, and follows an edit" {
  set_time_limit(5m)
  heart = Heart { size: 20, pattern: :edging }
  tab = open_with(Design { tiers: [Tier { heart }], print: Print { layout: :border } })
  tab.click(Step.all[each(0..Step.all.size)].label)
  labels = tab.texts(css(".slider"))
  expect labels.size > 0 and labels.size == tab.count(css("input[type=range]"))
  expect tab.texts(css(".numbered > span")) == labels.map(label => tab.value(label))
  for label in labels { tab.type(label, "4") }
  expect tab.texts(css(".numbered > span")) == labels.map(_ => Text("4"))
}
