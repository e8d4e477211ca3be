import ../knots/determinant { determinant }
import ../shapes/crossings { silhouette }

test "every round can be dealt, with the answer that its determinant gives" {
  round = each(0..round_count)
  puzzle = deal(each(1, 2, 999_999), round)
  expect (determinant(puzzle.cord().diagram().passes) != 1) == puzzle.is_knotted
  expect (determinant(puzzle.twin().diagram().passes) == 1) == puzzle.is_knotted
  expect puzzle.twin().diagram().crossing_count() == plans[round].crossing_count
}

test "in any game, each frame is a picture of the record" (number: GameNumber, round: Round) {
  set_time_limit(120s)
  puzzle = deal(number, round)
  for cord in [puzzle.cord(), puzzle.twin()] {
    for frame in 0..=cord.last_frame() {
      still = cord.still(frame)
      expect silhouette(still.beads).outline == still.diagram.outline()
    }
  }
}

test "about half of the cords are knots" {
  set_time_limit(120s)
  knots = List.filled_by(100, n => deal(n + 1, 0).is_knotted).count(is_knotted => is_knotted)
  expect 35 <= knots <= 65
}

test "a deal's answer is its coin's" {
  set_time_limit(120s)
  (number, round) = (each(21, 900_007, 900_339), each(0..round_count))
  expect deal(number, round).is_knotted == coin(number, round)
}

// The limits in these two tests are about five standard deviations from a fair coin's average.
test "in every round of every run of 999 games, the coin is fair" {
  set_time_limit(120s)
  for first in 1..=999_999 by 999 {
    for round in 0..round_count {
      var knots = 0
      for number in first..first + 999 {
        if coin(number, round) { knots += 1 }
      }

      expect 420 <= knots <= 579
    }
  }
}

test "some rounds' answers don't tell the others', since every list of 12 is as common" {
  set_time_limit(120s)
  var games_with = List.filled(1 << round_count, 0)
  for number in 1..=999_999 {
    var answers = 0
    for round in 0..round_count {
      answers = 2 * answers + if coin(number, round) { 1 } else { 0 }
    }

    games_with[answers] += 1
  }

  expect games_with.all(games => 166 <= games <= 322)
}

test "every kind of loop comes up more than once, and pairs wait for the harder rounds" {
  expect Loop.all.all(kind => plans.count(plan => plan.disguise == kind) >= 2)
  expect not plans[..5].any(plan => plan.is_pair) and plans.count(plan => plan.is_pair) == 4
}
