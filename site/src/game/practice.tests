import ./drills { deal_drill }

fn add_knot(edit practice: Practice) {
  expect practice.needs_puzzle()
  practice.add_puzzle(deal_drill(practice.kind, practice.ladder.level, 1, true))
}

test "a cord is answered once, and can't be skipped" {
  var practice = Practice(:curl, 2)
  expect practice.answer(:knot) is none
  add_knot(edit practice)
  practice.advance()
  expect not practice.needs_puzzle()
  expect practice.answer(:no_knot) == some(Outcome.fell) and practice.answer(:knot) is none
  expect practice.ladder.level == 1 and practice.ladder.run == 0
}

test "the next cord is of the new level, whether it's dealt during the reveal or after it" {
  var practice = Practice(:curl, 2)
  add_knot(edit practice)
  _ = practice.answer(:no_knot)
  is_early = each(true, false)
  if is_early { add_knot(edit practice) }
  expect practice.puzzle?.twins.crossing_count() == 5
  practice.advance()
  if not is_early { add_knot(edit practice) }
  expect practice.puzzle?.twins.crossing_count() == 4 and practice.call is none
}
