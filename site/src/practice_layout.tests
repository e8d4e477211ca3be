// Page tests that practice fits windows of many sizes.
import test_tabs { BrowserTab, css }
import ./measuring {
  expect_apart_inside, expect_pair_readable, expect_question_in_view, expect_room_for_any_tangle,
  expect_wide_gaps_or_close_up, holds, smallest_windows, supported_windows, window_box,
}
import ./pictures/reading { passes_drawn }
import ./playing { bridges_of, lift, points_of, practice, practice_at, say, shows_knot }

with test_tabs

fn expect_practice_in_view(tab: BrowserTab, width: Int, height: Int) {
  expect_question_in_view(tab, width, height)
  (header, top, stop) = (
    tab.bounding_box(css("header")),
    tab.bounding_box(css("h1")),
    tab.bounding_box("Stop practicing"),
  )
  expect holds(header, top) and holds(header, stop) and not top.overlaps(stop)
  expect tab.is_visible("Lift a loop")
    and not tab.overflows_horizontally(css("html, h1, h2, button"))
}

test "a pair can be read on a small phone before any lift and after each" {
  set_time_limit(180s)
  tab = practice_at(:fold, 5)
  (width, height) = each(smallest_windows)
  tab.resize(width, height)
  loop {
    expect_practice_in_view(tab, width, height)
    expect_pair_readable(tab)
    whole = points_of(tab, ".place:first-child .whole")
    expect points_of(tab, ".place:last-child .whole") == whole
    (one, other) =
      (passes_drawn(whole, bridges_of(tab, 1)), passes_drawn(whole, bridges_of(tab, 2)))
    expect List.filled_by(one.size, n => n).count(n => one[n] != other[n]) == 2
    if tab.is_disabled("Lift a loop") { break }
    lift(tab)
  }

  expect bridges_of(tab, 1).size == 4
}

test "in any window, a practice question is in view, with its buttons and the longest heading" {
  set_time_limit(240s)
  tab = practice_at(:slip, each(4, 5))
  for (width, height) in supported_windows {
    tab.resize(width, height)
    expect_practice_in_view(tab, width, height)
    expect_room_for_any_tangle(tab)
    expect_wide_gaps_or_close_up(tab)
  }
}

test "in any window, the longest verdicts of practice are in view, and clear of the mat" {
  set_time_limit(240s)
  tab = practice_at(:slip, each(4, 5))

  // A free cord that's taken for a knot has the longest explanation.
  while tab.is_visible("Knot") and shows_knot(tab) {
    tab.click("Stop practicing")
    practice(tab, "slip loops")
  }

  is_right = each(true, false)
  lift(tab)
  say(tab, shows_knot(tab) == is_right)
  tab.click("Skip")
  expect tab.is_visible(css(".news"))
  for (width, height) in supported_windows {
    tab.resize(width, height)
    parts = "h1, .stop, .place, .words > *, .tools, .exit"
    expect_apart_inside(tab, window_box(width, height), parts)
  }
}
