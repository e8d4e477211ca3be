// Page tests of practice, and its levels.
import test_tabs { css, wait }
import ./playing {
  answer_cord, crossing_counts, go_on, leave, open_report, points_of, practice, practice_at,
  row_for, say, shows_knot, text_of, wait_for_question,
}

with test_tabs

test "practice has no clock or points, and a level goes up only with the third verdict" {
  set_time_limit(120s)
  tab = open_report()
  expect tab.texts(css(".level")) == List.filled(5, "Level 1")
  practice(tab, "folds")
  expect text_of(tab, "h1") == "Folds · level 1 · 0 of 3" and crossing_counts(tab) == [5]
  wait(1m)
  expect tab.is_visible("Knot") and tab.count(css("[role=timer], .score")) == 0
  expect answer_cord(tab, true) == "" and answer_cord(tab, true) == ""

  tab.press(if shows_knot(tab) { "k" } else { "n" })
  wait(1s)
  expect tab.has_text(css("h2"), "Pulling…") and tab.count(css(".news")) == 0
  expect text_of(tab, "h1") == "Folds · level 1 · 2 of 3"
  wait(6s)
  expect text_of(tab, ".news") == "Up to level 2." and tab.count(css("h2.right")) == 1
  expect text_of(tab, "h1") == "Folds · level 2 · 0 of 3" and tab.count(css(".points")) == 0
  leave(tab)
  wait_for_question(tab)
  expect crossing_counts(tab) == [6]
}

test "a wrong answer starts the run again and goes down a level, but never below 1" {
  set_time_limit(120s)
  tab = open_report()
  practice(tab, "curls")
  steps = [
    (4, false, 1, 0, ""),
    (4, true, 1, 1, ""),
    (4, true, 1, 2, ""),
    (4, false, 1, 0, ""),
    (4, true, 1, 1, ""),
    (4, true, 1, 2, ""),
    (4, true, 2, 0, "Up to level 2."),
    (5, true, 2, 1, ""),
    (5, false, 1, 0, "Back to level 1."),
  ]
  var shapes = Set<Text>(), answers = Set<Bool>()
  for (crossings, is_right, level, run, news) in steps {
    expect crossing_counts(tab) == [crossings]
    shapes.add(points_of(tab, ".whole"))
    answers.add(shows_knot(tab))
    expect answer_cord(tab, is_right) == news
    expect text_of(tab, "h1") == "Curls · level {level} · {run} of 3"
  }

  expect crossing_counts(tab) == [4]

  // Every cord was new, and they weren't all knots or all free.
  expect shapes.size == steps.size and answers.size == 2
}

test "fifteen right master a kind, which is said once and stays marked" {
  set_time_limit(240s)
  tab = open_report()
  practice(tab, "coils")
  levels: List<(List<Int>, Text)> = [
    ([6], "Up to level 2."),
    ([7], "Up to level 3."),
    ([9], "Up to level 4."),
    ([10], "Up to level 5."),
    ([12, 12], "You've mastered coils!"),
    ([12, 12], ""),
  ]
  for n, (crossings, news) in levels {
    for answer in 1..=3 {
      expect crossing_counts(tab) == crossings
      expect answer_cord(tab, true) == if answer == 3 { news } else { "" }
    }

    expect text_of(tab, "h1") == "Coils · level {min(n + 2, 5)} · 0 of 3"
  }

  expect answer_cord(tab, false) == "Back to level 4." and crossing_counts(tab) == [10]
  tab.click("Stop practicing")
  expect row_for(tab, "coils") == "none judged yet, Level 4 · mastered"
}

test "a level is saved as soon as it's answered, and a run isn't" {
  set_time_limit(120s)
  tab = practice_at(:twist, 2)
  for _ in 1..=2 { _ = answer_cord(tab, true) }
  expect text_of(tab, "h1") == "Twists · level 2 · 2 of 3"
  tab.click("Stop practicing")
  expect row_for(tab, "twists") == "none judged yet, Level 2"
  practice(tab, "twists")
  expect text_of(tab, "h1") == "Twists · level 2 · 0 of 3"

  say(tab, not shows_knot(tab))
  wait(1s)
  expect tab.has_text(css("h2"), "Pulling…")
  if each(true, false) {
    tab.reload()
    tab.click("Practice")
  } else {
    tab.click("Stop practicing")
  }

  expect row_for(tab, "twists") == "none judged yet, Level 1"
}

// The limits are over four standard deviations from a fair coin's average of 150, and further than
// that from the 75 of a coin that gives one knot in four.
test "about half of the cords that practice shows are knots" {
  set_time_limit(240s)
  tab = open_report()
  var knots = 0
  for _ in 1..=100 {
    // A visit's first cord is dealt as it starts, and the others during a reveal.
    practice(tab, "curls")
    for cord in 1..=3 {
      is_knot = shows_knot(tab)
      if is_knot { knots += 1 }
      if cord == 3 { break }
      say(tab, not is_knot)
      go_on(tab)
    }

    tab.click("Stop practicing")
  }

  expect 113 <= knots <= 187
}
