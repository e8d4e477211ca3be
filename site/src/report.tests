// Page tests of the report of loops on a phone.
import test_tabs { css, open_tab }
import ./measuring { expect_no_overflow_on_smallest_phone }
import ./playing { open_report }
import ./tangles/loops { Loop }

with test_tabs

test "the report opens at its top, though a phone has to scroll to its button" {
  tab = open_tab("/")
  tab.resize(320, 568)
  tab.scroll_by(css(".lead"), 0.0, 300.0)
  tab.click("Practice")
  expect tab.bounding_box("Back to the start").y >= 0.0
}

test "the report fits the smallest phone, with every kind mastered" {
  rows = Loop.all.map(kind => `["KIND",{"level":5,"is_mastered":true}]`.replace("KIND", kind.name))
  tab = open_report(`{"standings":[` + rows.join(",") + `]}`)
  expect tab.texts(css(".level")) == List.filled(5, "Level 5 · mastered")
  expect_no_overflow_on_smallest_phone(tab)
}
