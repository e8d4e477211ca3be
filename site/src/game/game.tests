import ./rounds { deal }

fn game_of(knots: [Bool], is_timed: Bool = true) -> Game {
  puzzle = deal(1, 0)
  var game = Game(1, is_timed, is_replay: false)
  for is_knotted in knots { game.add_puzzle(Puzzle { ..puzzle, is_knotted }) }
  game
}

test "a right answer scores 100, and 10 for each second left" {
  var game = game_of([true, false, true, false])
  calls: List<Call> = [:knot, :knot, :too_slow, :no_knot]
  for n, call in calls {
    expect game.answer(call, u8(7 - n))
    game.advance()
  }

  expect game.answers.map(answer => answer.points) == [170, 0, 0, 140]
  expect (game.score(4), game.right_count(4)) == (310, 2)
  expect (game.score(3), game.right_count(3)) == (170, 1)
}

test "there's no bonus without the clock" {
  var game = game_of([true], is_timed: false)
  expect game.answer(:knot, 9) and game.score(1) == 100
}

test "a round is answered once, and can't be skipped" {
  var game = game_of([true])
  game.advance()
  expect game.phase() == :asking
  expect game.answer(:no_knot, 5) and not game.answer(:knot, 5)
  game.advance()
  game.advance()
  expect game.round == 1 and game.phase() == :dealing and not game.answer(:knot, 5)
}

test "a game is over after its last round" {
  var game = game_of(List.filled(round_count, true))
  for _ in 0..round_count {
    expect game.answer(:knot, 0)
    game.advance()
  }

  expect game.phase() == :over and game.score(round_count) == 1200
}
