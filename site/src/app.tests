import test_tabs { css, open_tab }

test "the page draws a cord, with a bridge at each crossing" with test_tabs {
  tab = open_tab("/")
  expect tab.count(css(".bridge")) == 10
}
