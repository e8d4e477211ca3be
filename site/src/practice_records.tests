// Page tests of what practice saves, and what it leaves alone.
import test_tabs { BrowserTab, css, wait }
import ./playing {
  answer_cord, open_page, open_report, play_through, points_of, practice, practice_at,
  replay_warning, row_for, text_of, wait_for_question,
}
import ./saved_text { levels_slot, record_slot }

with test_tabs

// Answers this many right, and returns what the last verdict added.
fn answer_right(tab: BrowserTab, count: Int) -> Text {
  for _ in 1..count { _ = answer_cord(tab, true) }
  answer_cord(tab, true)
}

test "practice changes nothing of the games' record, and a game changes no level" {
  set_time_limit(180s)
  tab = open_page("/?game=4242")
  tab.click("Practice")
  practice(tab, "slip loops")
  expect answer_right(tab, 3) == "Up to level 2."
  tab.click("Stop practicing")
  tab.click("Back to the start")
  expect text_of(tab, ".note") == "This is game 4242. Everyone with this link gets the same cords."
  expect tab.stored(:local, record_slot) is none
  levels = tab.stored(:local, levels_slot)

  tab.click("Play")
  wait_for_question(tab)
  cord = points_of(tab, ".whole")
  tab.press("l")
  wait(200ms)
  expect not tab.is_visible("Lift a loop") and points_of(tab, ".whole") == cord
  _ = play_through(tab, wrong: [1, 2, 10])
  expect text_of(tab, ".best") == "1,800 points. That's your best yet!"
  expect row_for(tab, "folds") == "2 of 3, Level 1"
  expect row_for(tab, "slip loops") == "0 of 2, Level 2"
  expect tab.stored(:local, levels_slot) == levels
  record = tab.stored(:local, record_slot)

  practice(tab, "folds")
  for _ in 1..=5 { _ = answer_cord(tab, false) }
  tab.click("Stop practicing")
  expect row_for(tab, "folds") == "2 of 3, Level 1"
  expect text_of(tab, ".best") == "1,800 points. That's your best yet!"
  expect tab.stored(:local, record_slot) == record
}

test "an older record opens whole at level 1, and forgetting clears levels and mastery" {
  set_time_limit(180s)
  older = `{"best_score":1400,"tallies":[["fold",{"seen":3,"mistaken":2}]],"played":[4242]}`
  tab = open_page("/?game=4242", record: older)
  expect tab.is_visible("Your best is 1,400 points.")
  expect tab.is_visible(replay_warning)
  tab.click("Practice")
  expect row_for(tab, "folds") == "2 of 3, Level 1"
  expect tab.texts(css(".level")) == List.filled(5, "Level 1")

  practice(tab, "curls")
  expect answer_right(tab, 15) == "You've mastered curls!"
  tab.click("Stop practicing")
  tab.click("Forget my record")
  expect tab.has_text(css("dialog"), "your levels and mastery")
  tab.click("Cancel")
  expect row_for(tab, "curls") == "none judged yet, Level 5 · mastered"
  tab.click("Forget my record")
  tab.click("Forget")
  for _ in 1..=2 {
    expect tab.texts(css(".level")) == List.filled(5, "Level 1")
    expect tab.texts(css(".tally")) == List.filled(5, "none judged yet")
    tab.reload()
    tab.click("Practice")
  }
}

test "between two tabs the level saved last stands, and mastery and other kinds are kept" {
  set_time_limit(180s)
  one = practice_at(:curl, 5)
  (other, third) = (open_report(), open_report())
  practice(other, "curls")
  practice(third, "folds")
  expect answer_right(one, 3) == "You've mastered curls!"
  expect answer_cord(one, false) == "Back to level 4."
  expect answer_cord(one, false) == "Back to level 3."
  expect answer_right(third, 3) == "Up to level 2."

  expect text_of(other, "h1") == "Curls · level 5 · 0 of 3"
  expect answer_cord(other, false) == "Back to level 4."
  one.click("Stop practicing")
  expect row_for(one, "curls") == "none judged yet, Level 4 · mastered"
  expect row_for(one, "folds") == "none judged yet, Level 2"

  // A tab that's still open can't bring back a mastery that has been forgotten.
  one.click("Forget my record")
  one.click("Forget")
  _ = answer_cord(other, true)
  expect row_for(one, "curls") == "none judged yet, Level 4"
  expect row_for(one, "folds") == "none judged yet, Level 1"
}

test "practice starts at the saved level, even if this tab wasn't told of it" {
  tab = open_report()
  tab.store(:local, levels_slot, `{"standings":[["curl",{"level":3}]]}`, is_heard: false)
  practice(tab, "curls")
  expect text_of(tab, "h1") == "Curls · level 3 · 0 of 3"
}

test "saved levels that can't be true are set aside, and the games' record isn't" {
  tab = open_report(
    each(`{"standings":[["curl",{"level":6}]]}`, `{"standings":[["curl",{"level":0}]]}`)
  )
  tab.store(:local, record_slot, `{"tallies":[["curl",{"seen":3,"mistaken":2}]]}`)
  expect row_for(tab, "curls") == "2 of 3, Level 1"
}

test "practice goes on when nothing can be saved" {
  set_time_limit(120s)
  tab = practice_at(:curl, 1)
  tab.set_storage_full(true)
  expect answer_right(tab, 3) == "Up to level 2."
  expect text_of(tab, "h1") == "Curls · level 2 · 0 of 3"
}
