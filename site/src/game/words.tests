import ../knots/determinant { determinant }
import ./rounds { deal }

test "the verdict and its explanation fit the answer and the call" {
  dealt = deal(1, 1)
  fooled = "It had folds, but no knot. A fold stays all on top or all beneath, so it slides off."
  hidden = "The folds were hiding an overhand knot."
  loose = "It was all folds and slack, one crossing away from an overhand knot."
  twins = "One crossing made the difference between an overhand knot and none."
  (is_pair, is_knotted, call, heading, detail) = each(
    (false, true, Call.knot, "Right! It's a knot.", hidden),
    (false, true, Call.no_knot, "Wrong. It's a knot.", hidden),
    (false, false, Call.knot, "Wrong. It falls free.", fooled),
    (false, false, Call.no_knot, "Right! It falls free.", loose),
    (false, false, Call.too_slow, "Too slow. It falls free.", loose),
    (true, true, Call.knot, "Right! A is the knot.", twins),
    (true, true, Call.no_knot, "Wrong. A is the knot.", "Both had folds. {twins}"),
    (true, false, Call.knot, "Wrong. B is the knot.", "Both had folds. {twins}"),
    (true, false, Call.too_slow, "Too slow. B is the knot.", twins),
    (true, false, Call.no_knot, "Right! B is the knot.", twins),
  )
  puzzle = Puzzle { ..dealt, is_knotted, is_pair }
  expect verdict(puzzle, call) == heading and explanation(puzzle, call) == detail
}

test "the page repeats the call that was made" {
  (single, pair) = (deal(1, 0), deal(1, 5))
  expect while_pulling(single, :knot) == "You said knot. Pulling…"
  expect while_pulling(single, :no_knot) == "You said no knot. Pulling…"
  expect while_pulling(pair, :knot) == "You picked A. Pulling…"
  expect while_pulling(pair, :no_knot) == "You picked B. Pulling…"
}

test "a knot is called by its right name" {
  cord = deal(each(1..=8), 5).twins.knotted
  expect knot_name(cord) == match determinant(cord.diagram().passes) {
    3 => "an overhand knot"
    5 => "a figure-eight knot"
    else => "a figure-nine knot"
  }
}

// A finished game of knots, in which the first `right_count` were called with no time to spare.
fn game_with(right_count: Int, is_timed: Bool, is_replay: Bool = false) -> Game {
  puzzle = Puzzle { ..deal(1, 0), is_knotted: true }
  var game = Game(1, is_timed, is_replay)
  for round in 0..round_count {
    game.add_puzzle(puzzle)
    expect game.answer(if round < right_count { :knot } else { :no_knot }, 0)
    game.advance()
  }

  game
}

test "a game is called the best just when its score is the one that's kept" {
  (right_count, is_timed, best) = (each(0, 1, 12), each(true, false), each(0, 100, 110, 1200, 2400))
  line = best_line(game_with(right_count, is_timed), best)
  expect line.contains("best yet") == (is_timed and best > 0 and best == 100 * right_count)
}

test "a replay is never called the best, even if it equals it" {
  line = best_line(game_with(12, each(true, false), is_replay: true), each(0, 1200, 2400))
  expect line == "1,200 points. A replay doesn't count toward your record."
}
