// Page tests of opening a link to one cord.
import test_tabs { BrowserTab, css, open_tab, wait }
import ./playing {
  bridges_of, crossing_counts, open_cord, points_of, say, shows_knot, start_game, text_of,
  wait_for_question,
}

with test_tabs

fn verdict_after(tab: BrowserTab, key: Str) -> Text {
  tab.press(key)
  tab.click("Skip")
  text_of(tab, "h2")
}

test "a cord's link asks its question with no clock, points or lifting, and is left behind" {
  set_time_limit(120s)
  tab = open_cord(4242, 2)
  expect text_of(tab, "header") == "Game 4242 · round 2" and crossing_counts(tab) == [5]
  cord = points_of(tab, ".whole")
  tab.press("l")
  wait(1m)
  expect tab.is_visible("Will it pull into a knot?") and points_of(tab, ".whole") == cord
  expect tab.count(css("[role=timer], .score, .lift")) == 0

  tab.press("k")
  expect text_of(tab, "h2") == "You said knot. Pulling…" and tab.count(css(".exit")) == 0
  tab.press("n")
  wait(8s)
  expect text_of(tab, "h2") == "Wrong. It falls free."
  expect text_of(tab, ".exit") == "Back to the start" and tab.is_focused("Back to the start")
  expect text_of(tab, ".words p").starts_with("It had folds, but no knot.")
  tab.click("Show its twin")
  wait(8s)
  expect text_of(tab, ".caption") == "No knot | Knot" and crossing_counts(tab) == [0, 3]

  tab.click("Back to the start")
  expect tab.is_visible("Play") and tab.count(css(".note, .best")) == 0 and tab.address() == "/"
  tab.click("Practice")
  expect tab.texts(css(".tally")) == List.filled(5, "none judged yet")
  expect tab.texts(css(".level")) == List.filled(5, "Level 1")

  tab.visit("/?game=4242&round=2")
  wait_for_question(tab)
  expect points_of(tab, ".whole") == cord
}

test "the first and last rounds of the last game have links" {
  set_time_limit(120s)
  (round, crossings, key, verdict) = each<(Int, List<Int>, Str, Str)>(
    (1, [4], "k", "Right! It's a knot."),
    (12, [12, 12], "a", "Right! A is the knot."),
  )
  tab = open_cord(999_999, round)
  expect text_of(tab, "h1") == "Game 999999 · round {round}" and crossing_counts(tab) == crossings
  expect shows_knot(tab)
  expect verdict_after(tab, key) == verdict and tab.count(css(".points")) == 0
}

// Each cord's name, its view and its lines, in the order that they lie on the mat.
fn cords_in(tab: BrowserTab) -> List<Text> {
  var lines = tab.texts(css(".name"))
  for place in 1..=tab.count(css(".place")) {
    lines.push(tab.attribute(css(".place:nth-child({place}) svg"), "viewBox") else panic("no view"))
    lines.push(points_of(tab, ".place:nth-child({place}) .whole"))
    lines.append(bridges_of(tab, place))
  }

  lines
}

test "each round's link shows just what the game showed, and has the same answer" {
  set_time_limit(180s)

  // These two games have opposite answers in every round.
  number = each(900_007, 900_339)
  player = start_game(number, "Play with no clock")
  for round in 1..=12 {
    friend = open_cord(number, round, browser: "friend")
    expect cords_in(friend) == cords_in(player) and text_of(friend, "h2") == text_of(player, "h2")
    for tab in [player, friend] {
      say(tab, true)
      tab.click("Skip")
    }

    expect cords_in(friend) == cords_in(player)
    expect text_of(friend, "h2, .words p") == text_of(player, "h2, .words p")
    friend.close()
    player.click(css(".exit"))
  }
}

test "a round that isn't a whole number from 1 to 12 leaves an ordinary link to the game" {
  round = each("0", "13", "2.5", "", "-1", "2x", "-9223372036854775808", "18446744073709551618")
  tab = open_tab("/?game=4242&round={round}")
  expect text_of(tab, ".note") == "This is game 4242. Everyone with this link gets the same cords."
  tab.click("Play")
  wait_for_question(tab)
  expect tab.name_of(css(".progress")) == "Round 1 of 12" and crossing_counts(tab) == [4]
}

test "a round without a valid game opens the ordinary first screen" {
  tab = open_tab(each("/?round=3", "/?game=0&round=3", "/?game=1000000&round=3"))
  expect tab.is_visible("Play") and tab.count(css(".note")) == 0
}
