import ../knots/determinant { determinant }
import ../shapes/crossings { crossings, silhouette }
import ../shapes/curve { length }
import ../shapes/point { Point }

test "every round can be dealt, with the answer that its determinant gives" {
  round = each(0..round_count)
  puzzle = deal(each(1, 2, 999_999), round)
  expect (determinant(puzzle.cord().diagram().passes) != 1) == puzzle.is_knotted
  expect (determinant(puzzle.twin().diagram().passes) == 1) == puzzle.is_knotted
  expect puzzle.twin().diagram().crossing_count() == plans[round].crossing_count
}

test "in any game, each frame is a picture of the record" (number: GameNumber, round: Round) {
  set_time_limit(120s)
  puzzle = deal(number, round)
  for cord in [puzzle.cord(), puzzle.twin()] {
    for frame in 0..=cord.last_frame() {
      still = cord.still(frame)
      expect silhouette(still.beads).outline == still.diagram.outline()
    }
  }
}

test "a deal's answer is its coin's" {
  set_time_limit(120s)
  (number, round) = (each(21, 900_007, 900_339), each(0..round_count))
  expect deal(number, round).is_knotted == coin(number, round)
}

// The limits in these two tests are about five standard deviations from a fair coin's average.
test "in every round of every run of 999 games, the coin is fair" {
  set_time_limit(120s)
  for first in 1..=999_999 by 999 {
    for round in 0..round_count {
      var knots = 0
      for number in first..first + 999 {
        if coin(number, round) { knots += 1 }
      }

      expect 420 <= knots <= 579
    }
  }
}

test "some rounds' answers don't tell the others', since every list of 12 is as common" {
  set_time_limit(120s)
  var games_with = List.filled(1 << round_count, 0)
  for number in 1..=999_999 {
    var answers = 0
    for round in 0..round_count {
      answers = 2 * answers + if coin(number, round) { 1 } else { 0 }
    }

    games_with[answers] += 1
  }

  expect games_with.all(games => 166 <= games <= 322)
}

// What a glance could tell of a shape: its length, its height, its width, and where its ends lie.
fn looks_of(beads: [Point]) -> List<F64> {
  spots = crossings(beads).map(met => met.spot.x)
  height = spread(beads.map(bead => bead.y))
  [length(beads), height, spread(spots), beads[0].y, beads[beads.size - 1].y]
}

fn mean(values: [F64]) -> F64 { values.sum() / F64(values.size) }

// The standard deviation.
fn spread(values: [F64]) -> F64 {
  middle = mean(values)
  mean(values.map(value => (value - middle) * (value - middle))).sqrt()
}

test "knots and free cords look alike, to within five standard deviations of chance" {
  set_time_limit(120s)
  var knots = List<List<F64>>(), frees = List<List<F64>>()
  for number in 1..=600 {
    puzzle = deal(number, 0)
    looks = looks_of(puzzle.cord().shape())
    if puzzle.is_knotted { knots.push(looks) } else { frees.push(looks) }
  }

  for n in 0..knots[0].size {
    (one, other) = (knots.map(looks => looks[n]), frees.map(looks => looks[n]))
    chance = spread(one + other) * (1.0 / F64(one.size) + 1.0 / F64(other.size)).sqrt()
    expect mean(one).is_near(mean(other), 5.0 * chance)
  }
}

test "every kind of loop comes up more than once, and pairs wait for the harder rounds" {
  expect Loop.all.all(kind => plans.count(plan => plan.disguise == kind) >= 2)
  expect not plans[..5].any(plan => plan.is_pair) and plans.count(plan => plan.is_pair) == 4
}
