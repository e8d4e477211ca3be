// Page tests of opening a link to one cord.
import test_tabs { BrowserTab, css, open_tab, wait }
import ./measuring {
  expect_pair_readable, expect_question_in_view, smallest_windows, supported_windows,
}
import ./playing {
  bridges_of, crossing_counts, leave, open_cord, open_page, play_through, points_of, question_of,
  replay_warning, row_for, say, shows_knot, start_game, text_of, wait_for_question,
}
import ./saved_text { levels_slot, record_slot, saved_level, saved_record }

with test_tabs

fn verdict_after(tab: BrowserTab, key: Str) -> Text {
  tab.press(key)
  tab.click("Skip")
  text_of(tab, "h2")
}

test "a cord's link asks its question with no clock, points or lifting, and is left behind" {
  set_time_limit(120s)
  tab = open_cord(4242, 2)
  expect text_of(tab, "header") == "Game 4242 · round 2" and crossing_counts(tab) == [5]
  cord = points_of(tab, ".whole")
  tab.press("l")
  wait(1m)
  expect tab.is_visible("Will it pull into a knot?") and points_of(tab, ".whole") == cord
  expect tab.count(css("[role=timer], .score, .lift")) == 0

  tab.press("k")
  expect text_of(tab, "h2") == "You said knot. Pulling…" and tab.count(css(".exit")) == 0
  tab.press("n")
  wait(8s)
  expect text_of(tab, "h2") == "Wrong. It falls free."
  expect text_of(tab, ".exit") == "Back to the start" and tab.is_focused("Back to the start")
  expect text_of(tab, ".words p").starts_with("It had folds, but no knot.")
  tab.click("Show its twin")
  wait(8s)
  expect text_of(tab, ".caption") == "No knot | Knot" and crossing_counts(tab) == [0, 3]

  tab.click("Back to the start")
  expect tab.is_visible("Play") and tab.count(css(".note, .best")) == 0 and tab.address() == "/"
  tab.click("Practice")
  expect tab.texts(css(".tally")) == List.filled(5, "none judged yet")
  expect tab.texts(css(".level")) == List.filled(5, "Level 1")

  tab.visit("/?game=4242&round=2")
  wait_for_question(tab)
  expect points_of(tab, ".whole") == cord
}

test "a pair's keys don't answer a lone cord, as in README.md's example" {
  tab = open_cord(4242, 2)
  expect text_of(tab, "header") == "Game 4242 · round 2"
  tab.press("a")
  tab.press("b")
  expect tab.is_visible("Will it pull into a knot?")
  expect verdict_after(tab, "n") == "Right! It falls free."
  expect text_of(tab, ".words p")
    == "It was all folds and slack, one crossing away from an overhand knot."
}

test "the first and last rounds of the last game have links" {
  set_time_limit(120s)
  (round, crossings, key, verdict) = each<(Int, List<Int>, Str, Str)>(
    (1, [4], "k", "Right! It's a knot."),
    (12, [12, 12], "a", "Right! A is the knot."),
  )
  tab = open_cord(999_999, round)
  expect text_of(tab, "h1") == "Game 999999 · round {round}" and crossing_counts(tab) == crossings
  expect shows_knot(tab)
  expect verdict_after(tab, key) == verdict and tab.count(css(".points")) == 0
}

// Each cord's name, its view and its lines, in the order that they lie on the mat.
fn cords_in(tab: BrowserTab) -> List<Text> {
  var lines = tab.texts(css(".name"))
  for place in 1..=tab.count(css(".place")) {
    lines.push(tab.attribute(css(".place:nth-child({place}) svg"), "viewBox") else panic("no view"))
    lines.push(points_of(tab, ".place:nth-child({place}) .whole"))
    lines.append(bridges_of(tab, place))
  }

  lines
}

test "each round's link shows just what the game showed, and has the same answer" {
  set_time_limit(180s)

  // These two games have opposite answers in every round.
  number = each(900_007, 900_339)
  player = start_game(number, "Play with no clock")
  for round in 1..=12 {
    friend = open_cord(number, round, browser: "friend")
    expect cords_in(friend) == cords_in(player) and text_of(friend, "h2") == text_of(player, "h2")
    for tab in [player, friend] {
      say(tab, true)
      tab.click("Skip")
    }

    expect cords_in(friend) == cords_in(player)
    expect text_of(friend, "h2, .words p") == text_of(player, "h2, .words p")
    friend.close()
    leave(player, css(".exit"))
  }
}

test "a round that isn't a whole number from 1 to 12 leaves an ordinary link to the game" {
  round = each("0", "13", "2.5", "", "-1", "2x", "-9223372036854775808", "18446744073709551618")
  tab = open_tab("/?game=4242&round={round}")
  expect text_of(tab, ".note") == "This is game 4242. Everyone with this link gets the same cords."
  tab.click("Play")
  wait_for_question(tab)
  expect tab.name_of(css(".progress")) == "Round 1 of 12" and crossing_counts(tab) == [4]
}

test "a round without a valid game opens the ordinary first screen" {
  tab = open_tab(each("/?round=3", "/?game=0&round=3", "/?game=1000000&round=3"))
  expect tab.is_visible("Play") and tab.count(css(".note")) == 0
}

const record_before = saved_record(1400, :fold, seen: 3, mistaken: 2, played: [5])
const record_after = saved_record(1400, :fold, seen: 3, mistaken: 2, played: [5, 4242])
const levels_before = saved_level(:fold, 3)

test "a reload asks the same question again, and neither answer changes the best or the report" {
  set_time_limit(120s)
  tab = open_page("/?game=77&round=7", record: record_before, levels: levels_before)
  wait_for_question(tab)
  cord = cords_in(tab)
  expect crossing_counts(tab) == [8] and verdict_after(tab, "n") == "Wrong. It's a knot."
  tab.reload()
  wait_for_question(tab)
  expect cords_in(tab) == cord and verdict_after(tab, "k") == "Right! It's a knot."
  leave(tab, "Back to the start")
  expect tab.is_visible("Your best is 1,400 points.")
  tab.click("Practice")
  expect row_for(tab, "folds") == "2 of 3, Level 3"
}

test "an answer that a game would count saves only that the game has been played" {
  set_time_limit(120s)

  // These are a free cord with folds, a pair with folds, and the last round.
  round = each(2, 10, 12)
  tab = open_page("/?game=4242&round={round}", record: record_before, levels: levels_before)
  wait_for_question(tab)
  expect tab.stored(:local, record_slot) == record_before
  say(tab, each(true, false))
  expect tab.stored(:local, record_slot) == record_after
  tab.click("Skip")
  leave(tab, "Back to the start")
  expect tab.stored(:local, record_slot) == record_after
  expect tab.stored(:local, levels_slot) == levels_before
}

test "a cord's answer makes its game a replay, so its links can't be used to win a best score" {
  set_time_limit(120s)
  cord = open_cord(4242, 2)
  game = open_page("/?game=4242")
  expect not game.is_visible(replay_warning)
  cord.click("Knot")
  expect game.is_visible(replay_warning) and not open_tab("/?game=4243").is_visible(replay_warning)
  game.click("Play")
  wait_for_question(game)
  _ = play_through(game, wrong: [])
  expect text_of(game, ".best") == "2,400 points. A replay doesn't count toward your record."
  expect game.texts(css(".tally")) == List.filled(5, "none judged yet")
}

test "answering keeps what another tab has saved, even if this tab wasn't told of it" {
  tab = open_cord(4242, 2)
  tab.store(:local, record_slot, record_before, is_heard: false)
  tab.click("Knot")
  expect tab.stored(:local, record_slot) == record_after
}

test "a link's pair can be read and answered on a small phone" {
  set_time_limit(120s)
  (width, height) = each(smallest_windows)
  tab = open_page("/?game=4242&round=10", window: (width, height))
  wait_for_question(tab)
  expect crossing_counts(tab) == [11, 11] and tab.is_visible("Game 4242 · round 10")
  expect_question_in_view(tab, width, height)
  expect_pair_readable(tab)
  expect not tab.overflows_horizontally(css("html, h1"))
  tab.press("b")
  tab.click("Skip")
  expect tab.is_visible("Right! B is the knot.") and tab.count(css(".points, .score")) == 0
  expect not tab.overflows_horizontally(css("html, .exit"))
}

test "in any window, a link's cords and answers lie just where they did in the game" {
  set_time_limit(240s)
  round = each(1, 6)
  (player, friend) = (question_of(999_999, round, "Play with no clock"), open_cord(999_999, round))
  parts = css("main, header, .place, .whole, .choice")
  for (width, height) in supported_windows {
    for tab in [player, friend] { tab.resize(width, height) }
    expect friend.bounding_boxes(parts) == player.bounding_boxes(parts)
  }
}
