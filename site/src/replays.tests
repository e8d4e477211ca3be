// Page tests of playing a game again.
import test_tabs { BrowserTab, css, open_tab, wait }
import ./playing {
  open_page, play_through, replay_warning, row_for, start_game, text_of, wait_for_question,
}
import ./saved_text { record_slot }

with test_tabs

const perfect_replay = "2,400 points. A replay doesn't count toward your record."

fn play_timed(tab: BrowserTab, wrong: [Int]) {
  tab.click("Play")
  wait_for_question(tab)
  _ = play_through(tab, wrong)
}

test "a replay is scored but not counted, until the record is forgotten" {
  set_time_limit(180s)
  tab = start_game(4242)
  _ = play_through(tab, wrong: [1, 2, 10])
  expect text_of(tab, ".best") == "1,800 points. That's your best yet!"
  expect (row_for(tab, "folds"), row_for(tab, "curls")) == ("2 of 3, Level 1", "1 of 2, Level 1")
  saved = tab.stored(:local, record_slot)

  tab.reload()
  expect tab.is_visible(replay_warning)
  play_timed(tab, wrong: [])
  expect text_of(tab, ".best") == perfect_replay
  expect (row_for(tab, "folds"), row_for(tab, "curls")) == ("2 of 3, Level 1", "1 of 2, Level 1")
  expect tab.stored(:local, record_slot) == saved
  expect open_tab("/").is_visible("Your best is 1,800 points.")

  tab.click("Forget my record")
  expect tab.has_text(css("dialog"), "forgets which games you've played")
  tab.click("Forget")
  tab.visit("/?game=4242")
  expect not tab.is_visible(replay_warning)
  play_timed(tab, wrong: [])
  expect text_of(tab, ".best") == "2,400 points. That's your best yet!"
  expect row_for(tab, "folds") == "0 of 3, Level 1"
}

test "one answer with no clock makes a game a replay, but only starting it doesn't" {
  set_time_limit(120s)
  tab = start_game(4242)
  tab.reload()
  expect not tab.is_visible(replay_warning)
  tab.click("Play with no clock")
  wait_for_question(tab)
  tab.click("Knot")

  tab.reload()
  expect tab.is_visible(replay_warning)
  play_timed(tab, wrong: [])
  expect text_of(tab, ".best") == perfect_replay
  expect row_for(tab, "curls") == "1 of 1, Level 1"
  expect tab.texts(css(".tally"))[1..] == List.filled(4, "none judged yet")

  tab.visit("/?game=4243")
  expect text_of(tab, ".note") == "This is game 4243. Everyone with this link gets the same cords."
  expect tab.count(css(".best")) == 0
}

test "running out of time is an answer" {
  tab = start_game(4242)
  wait(11s)
  tab.reload()
  expect tab.is_visible(replay_warning)
}

test "a game that another tab has answered is a replay, even if this one wasn't told" {
  tab = open_tab("/?game=4242")
  saved = `{"best_score":0,"tallies":[],"played":[4242]}`
  is_heard = each(true, false)
  tab.store(:local, record_slot, saved, is_heard: is_heard)
  expect tab.is_visible(replay_warning) == is_heard
  tab.click("Play")
  wait_for_question(tab)
  tab.click("Knot")
  expect tab.stored(:local, record_slot) == saved
}

test "a record from before replays were noted keeps its best and counts, with no games played" {
  set_time_limit(120s)
  older = `{"best_score":1400,"tallies":[["fold",{"seen":3,"mistaken":2}]]}`
  tab = open_page("/?game=4242", record: older)
  expect tab.is_visible("Your best is 1,400 points.") and not tab.is_visible(replay_warning)
  play_timed(tab, wrong: [])
  expect text_of(tab, ".best") == "2,400 points. That's your best yet!"
  expect row_for(tab, "folds") == "2 of 6, Level 1"
}

test "the first screen has room for the warning in a short window" {
  set_time_limit(120s)
  tab = open_tab("/?game=4242")
  tab.resize(1100, 600)
  tab.store(:local, record_slot, `{"best_score":1800,"played":[4242]}`)
  expect tab.is_visible(replay_warning) and tab.bounding_box(css("h1")).y >= 0.0
  expect not tab.bounding_box(css(".best")).overlaps(tab.bounding_box(css(".hints")))
}
