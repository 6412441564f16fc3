import test_tabs { css }
import ../support/opening { open_settled }
import ../support/reading { figures }
import ../support/working { settle }

test "a sample from the pattern book settles, and Undo brings back what it replaced"
    with test_tabs {
  set_time_limit(120s)
  tab = open_settled()
  tab.click("Broad")
  settle()
  before = figures(tab)
  sample = Sample.all[each(0..Sample.all.size)]
  tab.click("Pattern book")
  tab.click(sample.label)
  settle()
  expect figures(tab) != before
  expect tab.texts(css(".verdict")) == sample.design().tiers.map(_ => Text("Level"))
  tab.click("Undo")
  settle()
  expect figures(tab) == before
}
