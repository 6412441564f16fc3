import test_tabs { css }
import ../design/design { Design }
import ../reading { open_with }
import ./tools { Step }

with test_tabs

test "pressing any choice that's already made changes nothing" (design: Design, step: Step) {
  set_time_limit(5m)
  tab = open_with(design)
  tab.click(step.label)
  for row in 1..=tab.count(css("[role=tabpanel] > *")) {
    lit = css("[role=tabpanel] > :nth-child({row}) [aria-pressed=true]")
    if tab.count(lit) == 0 { continue }
    tab.click(lit)
    expect tab.is_disabled("Undo")
  }
}
