// Page tests that a game fits windows of many sizes.
import test_tabs { css }
import ./measuring {
  expect_no_overflow_on_smallest_phone, expect_pair_readable, expect_question_in_view,
  expect_room_for_any_tangle, smallest_windows, supported_windows,
}
import ./playing { leave, question_of, say, shows_knot, start_game, wait_for_question }

with test_tabs

test "a large pair can be read on a small phone" {
  set_time_limit(120s)
  tab = question_of(22, 6)
  for (width, height) in smallest_windows {
    tab.resize(width, height)
    expect_question_in_view(tab, width, height)
    expect_pair_readable(tab)
  }
}

test "in any window, a question is in view, and the largest tangle would have two-pixel gaps" {
  set_time_limit(240s)
  tab = question_of(3, each(1, 6))
  for (width, height) in supported_windows {
    tab.resize(width, height)
    expect_question_in_view(tab, width, height)
    expect_room_for_any_tangle(tab)
  }
}

test "every screen of a game with a top score fits the smallest phone, either way up" {
  set_time_limit(120s)
  tab = start_game(3)
  for round in 1..=12 {
    expect_no_overflow_on_smallest_phone(tab)
    say(tab, shows_knot(tab))
    tab.click("Skip")
    expect_no_overflow_on_smallest_phone(tab)
    leave(tab, css(".exit"))
    if round < 12 { wait_for_question(tab) }
  }

  expect tab.is_visible("12 of 12 right")
  expect_no_overflow_on_smallest_phone(tab)
  tab.click("Back to the start")
  expect_no_overflow_on_smallest_phone(tab)
}

test "a question and its reveal fit the screen, with the cord in the same place" {
  tab = start_game(3)
  (width, height) = each((360, 640), (800, 380), (1280, 800))
  tab.resize(width, height)
  mat = tab.bounding_box(css(".mat"))
  tab.click("Knot")
  tab.click("Skip")
  expect tab.bounding_box(css(".mat")) == mat and not tab.overflows_horizontally(css("html"))
  (words, exit) = (tab.bounding_box(css(".words")), tab.bounding_box("Next cord"))
  expect not words.overlaps(mat) and exit.y + exit.height <= F64(height)
}
