// Page tests in windows of many sizes.
import test_tabs { BrowserTab, css, open_tab }
import ./measuring {
  expect_apart_inside, expect_no_overflow_on_smallest_phone, expect_pair_readable,
  expect_question_in_view, expect_room_for_any_tangle, expect_wide_gaps_or_close_up, holds,
  is_close_up, projection, smallest_windows, supported_windows, window_box,
}
import ./pictures/reading { passes_drawn }
import ./playing {
  bridges_of, crossing_counts, leave, lift, open_cord, open_page, open_report, points_of, practice,
  practice_at, question_of, say, shows_knot, start_game, wait_for_question,
}
import ./tangles/loops { Loop }

with test_tabs

test "in any window, a question's gaps are three pixels wide or it's in close-up" {
  set_time_limit(120s)

  // Round 1 has one cord, and round 6 a pair.
  tab = question_of(3, each(1, 6), "Play with no clock")
  for width in 352..=1216 by 96 {
    for height in 352..=928 by 48 {
      tab.resize(width, height)
      expect_wide_gaps_or_close_up(tab)
    }
  }

  // With room to spare, the plug and the earbuds are in the picture too.
  expect not is_close_up(tab)
}

test "leaving room for the caption costs no window its three pixels" {
  set_time_limit(120s)
  (round, windows) = each<(Int, List<(Int, Int)>)>(
    (1, [(352, 784), (736, 544), (1280, 544), (360, 700), (900, 500)]),
    (6, [(736, 720), (736, 880), (1088, 544), (430, 932), (900, 500)]),
  )
  tab = question_of(22, round)
  for (width, height) in windows {
    tab.resize(width, height)
    expect projection(tab, 1).gap_pixels() >= 3.0
  }
}

test "where there's room, the cord doesn't move when it's answered" {
  set_time_limit(120s)
  tab = start_game(3)
  (width, height) = each((375, 667), (390, 844), (1280, 800))
  tab.resize(width, height)
  asked = projection(tab, 1)
  tab.click("Knot")
  expect tab.is_visible("4 crossings") and projection(tab, 1) == asked
}

test "a large pair can be read on a small phone" {
  set_time_limit(120s)
  tab = question_of(22, 6)
  for (width, height) in smallest_windows {
    tab.resize(width, height)
    expect_question_in_view(tab, width, height)
    expect_pair_readable(tab)
  }
}

fn expect_practice_in_view(tab: BrowserTab, width: Int, height: Int) {
  expect_question_in_view(tab, width, height)
  (header, top, stop) = (
    tab.bounding_box(css("header")),
    tab.bounding_box(css("h1")),
    tab.bounding_box("Stop practicing"),
  )
  expect holds(header, top) and holds(header, stop) and not top.overlaps(stop)
  expect tab.is_visible("Lift a loop")
    and not tab.overflows_horizontally(css("html, h1, h2, button"))
}

test "a pair can be read on a small phone before any lift and after each" {
  set_time_limit(180s)
  tab = practice_at(:fold, 5)
  (width, height) = each(smallest_windows)
  tab.resize(width, height)
  loop {
    expect_practice_in_view(tab, width, height)
    expect_pair_readable(tab)
    whole = points_of(tab, ".place:first-child .whole")
    expect points_of(tab, ".place:last-child .whole") == whole
    (one, other) =
      (passes_drawn(whole, bridges_of(tab, 1)), passes_drawn(whole, bridges_of(tab, 2)))
    expect List.filled_by(one.size, n => n).count(n => one[n] != other[n]) == 2
    if tab.is_disabled("Lift a loop") { break }
    lift(tab)
  }

  expect bridges_of(tab, 1).size == 4
}

test "in any window, a question is in view, and the largest tangle would have two-pixel gaps" {
  set_time_limit(240s)
  tab = question_of(3, each(1, 6))
  for (width, height) in supported_windows {
    tab.resize(width, height)
    expect_question_in_view(tab, width, height)
    expect_room_for_any_tangle(tab)
  }
}

test "in any window, so is a practice question, with its buttons and the longest heading" {
  set_time_limit(240s)
  tab = practice_at(:slip, each(4, 5))
  for (width, height) in supported_windows {
    tab.resize(width, height)
    expect_practice_in_view(tab, width, height)
    expect_room_for_any_tangle(tab)
    expect_wide_gaps_or_close_up(tab)
  }
}

test "in any window, the longest verdicts of practice are in view, and clear of the mat" {
  set_time_limit(240s)
  tab = practice_at(:slip, each(4, 5))

  // A free cord that's taken for a knot has the longest explanation.
  while tab.is_visible("Knot") and shows_knot(tab) {
    tab.click("Stop practicing")
    practice(tab, "slip loops")
  }

  is_right = each(true, false)
  lift(tab)
  say(tab, shows_knot(tab) == is_right)
  tab.click("Skip")
  expect tab.is_visible(css(".news"))
  for (width, height) in supported_windows {
    tab.resize(width, height)
    parts = "h1, .stop, .place, .words > *, .tools, .exit"
    expect_apart_inside(tab, window_box(width, height), parts)
  }
}

test "the report opens at its top, though a phone has to scroll to its button" {
  tab = open_tab("/")
  tab.resize(320, 568)
  tab.scroll_by(css(".lead"), 0.0, 300.0)
  tab.click("Practice")
  expect tab.bounding_box("Back to the start").y >= 0.0
}

test "the report fits the smallest phone, with every kind mastered" {
  rows = Loop.all.map(kind => `["KIND",{"level":5,"is_mastered":true}]`.replace("KIND", kind.name))
  tab = open_report(`{"standings":[` + rows.join(",") + `]}`)
  expect tab.texts(css(".level")) == List.filled(5, "Level 5 · mastered")
  expect_no_overflow_on_smallest_phone(tab)
}

test "the first screen shows the whole pair of earphones, even on a phone" {
  tab = open_tab("/")
  tab.resize(360, 640)
  expect not is_close_up(tab)
}

test "every screen of a game with a top score fits the smallest phone, either way up" {
  set_time_limit(120s)
  tab = start_game(3)
  for round in 1..=12 {
    expect_no_overflow_on_smallest_phone(tab)
    say(tab, shows_knot(tab))
    tab.click("Skip")
    expect_no_overflow_on_smallest_phone(tab)
    leave(tab, css(".exit"))
    if round < 12 { wait_for_question(tab) }
  }

  expect tab.is_visible("12 of 12 right")
  expect_no_overflow_on_smallest_phone(tab)
  tab.click("Back to the start")
  expect_no_overflow_on_smallest_phone(tab)
}

test "a link's pair can be read and answered on a small phone" {
  set_time_limit(120s)
  (width, height) = each(smallest_windows)
  tab = open_page("/?game=4242&round=10", window: (width, height))
  wait_for_question(tab)
  expect crossing_counts(tab) == [11, 11] and tab.is_visible("Game 4242 · round 10")
  expect_question_in_view(tab, width, height)
  expect_pair_readable(tab)
  expect not tab.overflows_horizontally(css("html, h1"))
  tab.press("b")
  tab.click("Skip")
  expect tab.is_visible("Right! B is the knot.") and tab.count(css(".points, .score")) == 0
  expect not tab.overflows_horizontally(css("html, .exit"))
}

test "in any window, a link's cords and answers lie just where they did in the game" {
  set_time_limit(240s)
  round = each(1, 6)
  (player, friend) = (question_of(999_999, round, "Play with no clock"), open_cord(999_999, round))
  parts = css("main, header, .place, .whole, .choice")
  for (width, height) in supported_windows {
    for tab in [player, friend] { tab.resize(width, height) }
    expect friend.bounding_boxes(parts) == player.bounding_boxes(parts)
  }
}
