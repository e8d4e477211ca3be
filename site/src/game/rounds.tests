import ../knots/determinant { determinant }
import ../shapes/crossings { silhouette }

test "every round can be dealt, with the answer that its determinant gives" {
  round = each(0..round_count)
  puzzle = deal(each(1, 2, 999_999), round)
  expect (determinant(puzzle.cord().diagram().passes) != 1) == puzzle.is_knotted
  expect (determinant(puzzle.twin().diagram().passes) == 1) == puzzle.is_knotted
  expect puzzle.twin().diagram().crossing_count() == plans[round].crossing_count
}

test "in any game, each frame is a picture of the record" (number: GameNumber, round: Round) {
  set_time_limit(120s)
  puzzle = deal(number, round)
  for cord in [puzzle.cord(), puzzle.twin()] {
    for frame in 0..=cord.last_frame() {
      still = cord.still(frame)
      expect silhouette(still.beads).outline == still.diagram.outline()
    }
  }
}

test "about half of the cords are knots" {
  set_time_limit(120s)
  knots = List.filled_by(100, n => deal(n + 1, 0).is_knotted).count(is_knotted => is_knotted)
  expect 35 <= knots <= 65
}

test "every kind of loop comes up more than once, and pairs wait for the harder rounds" {
  expect Loop.all.all(kind => plans.count(plan => plan.disguise == kind) >= 2)
  expect not plans[..5].any(plan => plan.is_pair) and plans.count(plan => plan.is_pair) == 4
}
