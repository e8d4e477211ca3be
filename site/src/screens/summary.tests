import ../game/rounds { deal }

// A finished game of knots, in which the first `right_count` were called with no time to spare.
fn game_with(right_count: Int, is_timed: Bool, is_replay: Bool = false) -> Game {
  puzzle = Puzzle { ..deal(1, 0), is_knotted: true }
  var game = Game(1, is_timed, is_replay)
  for round in 0..round_count {
    game.add_puzzle(puzzle)
    expect game.answer(if round < right_count { :knot } else { :no_knot }, 0)
    game.advance()
  }

  game
}

test "a game is called the best just when its score is the one that's kept" {
  (right_count, is_timed, best) = (each(0, 1, 12), each(true, false), each(0, 100, 110, 1200, 2400))
  line = best_line(game_with(right_count, is_timed), best)
  expect line.contains("best yet") == (is_timed and best > 0 and best == 100 * right_count)
}

test "a replay is never called the best, even if it equals it" {
  line = best_line(game_with(12, each(true, false), is_replay: true), each(0, 1200, 2400))
  expect line == "1,200 points. A replay doesn't count toward your record."
}
