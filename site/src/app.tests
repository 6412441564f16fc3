import test_tabs { css, open_tab }

test "the heart is printed in pink alone, and the plume in blue" with test_tabs {
  tab = open_tab("/")
  expect tab.count(css("[data-part=heart], [data-part=plume]")) == 2
  expect tab.count(css("[data-ink=pink] [data-part=heart], [data-ink=blue] [data-part=plume]")) == 2
}
