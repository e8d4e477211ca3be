// Page tests of whole games, and of what's remembered from them.
import test_tabs { css, open_tab, wait }
import ./playing {
  go_on, has_knot_in, open_page, play_through, points_of, say, shows_knot, start_game, text_of,
}
import ./saved_text { record_slot, saved_record }

with test_tabs

test "a player who reads each drawing correctly gets every round right" {
  set_time_limit(120s)
  tab = start_game(each(11, 12), "Play with no clock")
  knots = play_through(tab, wrong: [])
  expect text_of(tab, "h2") == "12 of 12 right"
  expect text_of(tab, ".best") == "1,200 points, with no clock."
  expect text_of(tab, ".report h3") == "No loop has fooled you yet"
  crossings = List.filled_by(12, n => tab.count(css(".tile:nth-child({n + 1}) .bridge")))
  expect crossings == [4, 5, 6, 6, 7, 7, 8, 8, 10, 11, 12, 12]
  expect List.filled_by(12, n => has_knot_in(tab, ".tile:nth-child({n + 1})")) == knots

  // A game with no clock doesn't set a best score.
  tab.click("Back to the start")
  expect tab.is_visible("Play") and tab.count(css(".best")) == 0
}

test "the results count only the free cords that were taken for knots" {
  set_time_limit(120s)
  tab = start_game(3)
  knots = play_through(tab, wrong: [2, 4, 6, 9, 10])

  // Rounds 4 and 9 were real knots, and rounds 6, 8, 10 and 12 were pairs.
  expect knots == [false, false, false, true, true, false, true, true, true, false, true, false]
  expect text_of(tab, "h2") == "7 of 12 right"
  expect text_of(tab, ".best") == "1,400 points. That's your best yet!"
  expect text_of(tab, ".missed") == "No knot | Knot | Twins | Knot | Twins"
  expect text_of(tab, ".report h3") == "You fall for folds most"
  expect text_of(tab, ".kind") == "folds | curls | twists | coils | slip loops"
  expect text_of(tab, ".tally") == "2 of 2 | 1 of 2 | 0 of 2 | 0 of 1 | none judged yet"
  expect tab.attribute(css("li:nth-child(2) .bar div"), "style") is some(style)
    and style.contains("50%")

  // The record outlasts the page, and a worse game doesn't replace the best. This one is no replay,
  // though it has the same answers.
  tab.visit("/?game=12754")
  tab.click("Play")
  wait(400ms)
  expect play_through(tab, wrong: [1, 2, 3, 4, 5, 6, 7, 8, 9, 10, 11]) == knots
  expect text_of(tab, ".best") == "240 points. Your best is 1,400."
  expect text_of(tab, ".tally") == "4 of 4 | 3 of 4 | 2 of 4 | 0 of 2 | none judged yet"

  tab.click("Forget my record")
  tab.click("Cancel")
  expect text_of(tab, ".report h3") == "You fall for folds most"
  tab.click("Forget my record")
  tab.click("Forget")
  expect text_of(tab, ".report h3") == "No loop has fooled you yet"
  expect text_of(tab, ".best") == "240 points."
}

test "a cord can be reviewed without changing the record, and the next game starts afresh" {
  set_time_limit(120s)
  tab = start_game(3, "Play with no clock")
  first_cord = points_of(tab, ".whole")
  _ = play_through(tab, wrong: [6])
  tallies = text_of(tab, ".tally")
  expect tallies == "1 of 2 | 0 of 2 | 0 of 2 | 0 of 1 | none judged yet"
  tab.click("Round 6: Twins, missed")
  expect text_of(tab, "dialog h2") == "Wrong. B is the knot."
  expect text_of(tab, "dialog .words p").starts_with("Both had curls. One crossing made")
  expect shows_knot(tab, place: 2) and tab.count(css(".ring")) == 2
  wait(10s)
  expect text_of(tab, ".caption") == "No knot | Knot" and tab.is_focused("Close")
  tab.click("Close")
  expect text_of(tab, ".tally") == tallies

  tab.click("Play again")
  wait(1s)
  expect text_of(tab, ".score") == "0 points" and tab.count(css(".pip.right, [role=timer]")) == 0
  expect points_of(tab, ".whole") != first_cord
}

test "a mistake is counted under the round's loop, which isn't said to have fooled the player" {
  set_time_limit(120s)
  tab = start_game(4242, "Play with no clock")
  _ = play_through(tab, wrong: [1, 10])
  tab.click("Round 1: No knot, missed")
  expect text_of(tab, "dialog h2") == "Wrong. It falls free."
  expect text_of(tab, "dialog .words p")
    == "It had curls, but no knot. A curl with nothing through it just flips open."
  wait(400ms)
  tab.click("Close")

  tab.click("Round 10: Twins, missed")
  expect text_of(tab, "dialog h2") == "Wrong. B is the knot."
  expect text_of(tab, "dialog .words p")
    == "Both had folds. One crossing made the difference between an overhand knot and none."
  expect text_of(tab, ".kind").starts_with("curls | folds")
  expect text_of(tab, ".tally").starts_with("1 of 2 | 1 of 3 | 0 of")
}

test "a game that's left partway sets no best score" {
  tab = start_game(3)
  say(tab, shows_knot(tab))
  go_on(tab)
  tab.reload()
  expect tab.is_visible("Play") and tab.count(css(".best")) == 0
}

test "two tabs add to the same record" {
  (one, other) = (start_game(3), start_game(3))
  one.click("Knot")
  other.click("No knot")
  expect one.stored(:local, record_slot) is some(saved) and saved.contains(`"seen":2,"mistaken":1`)
}

// Opens the page with this already saved, and takes game 3's first cord, a free curl, for a knot.
fn saved_after_a_miss(before: Str) -> Text? {
  tab = open_page("/?game=3", record: before)
  tab.click("Play")
  wait(400ms)
  say(tab, true)
  tab.stored(:local, record_slot)
}

test "a saved record that can be true is added to" {
  (seen, mistaken) = each((5, 1), (5, 5), (0, 0))
  expect saved_after_a_miss(saved_record(300, :curl, seen, mistaken, played: [7]))
    == saved_record(300, :curl, seen + 1, mistaken + 1, played: [7, 3])
}

test "a saved record whose counts can't be true is set aside" {
  before = each(
    saved_record(300, :curl, seen: 1, mistaken: 5, played: [7]),
    saved_record(300, :curl, seen: 5, mistaken: -1, played: [7]),
    saved_record(300, :curl, seen: Int.max_value(), mistaken: 0, played: [7]),
    `{"tallies":{"curl":{"seen":1,"mistaken":5}}}`,
  )
  afresh = `{"best_score":0,"tallies":[["curl",{"seen":1,"mistaken":1}]],"played":[3]}`
  expect saved_after_a_miss(before) == afresh
}

test "a challenge link deals a friend the same cords, and is left behind afterward" {
  set_time_limit(120s)
  tab = open_tab("/")
  tab.click("Play")
  wait(400ms)
  first_cord = points_of(tab, ".whole")
  _ = play_through(tab, wrong: [])
  tab.click("Challenge a friend")
  (_, some(query)) = (tab.copied() else "").cut('?') else panic("no link was copied")
  expect text_of(tab, ".notice") == "Copied. This link deals the same cords: {tab.copied() else ""}"

  friend = open_tab("/?{query}", browser: "friend")
  expect text_of(friend, ".note").starts_with("This is game") and friend.count(css(".best")) == 0
  friend.click("Play")
  wait(400ms)
  expect points_of(friend, ".whole") == first_cord
  _ = play_through(friend, wrong: [])
  friend.click("Back to the start")
  expect friend.count(css(".note")) == 0

  // The clocks add up to 132 seconds, and each answer takes part of one.
  expect text_of(friend, ".best") == "Your best is 2,400 points."
}
