import ../game/rounds { GameNumber, Round, deal }
import ../shapes/crossings { crossings }
import ../tangles/loops { Loop }
import ../tangles/tangler { tangle }
import ./reading { cord_width, dots_of, least_gap, looks_knotted, passes_drawn }
import ./scene { scene }

test "a tangle is drawn with the right strand on top at every crossing" {
  (count, kind) = each((7, Loop.twist), (13, Loop.fold), (12, Loop.coil), (11, Loop.slip))
  twins = tangle(count, kind, each(0..5)) else panic("no tangle was found")
  for is_knotted in [true, false] {
    cord = twins.cord(is_knotted)
    drawn = drawing(scene(cord, 0))
    expect passes_drawn(drawn.whole, drawn.bridges) == cord.diagram().passes
    expect looks_knotted(drawn.whole, drawn.bridges) == is_knotted
  }
}

// The check on every deal is of the beads, and this is of the smoother line that's drawn.
fn expect_readable_lines(number: GameNumber, round: Round) {
  puzzle = deal(number, round)
  drawn = drawing(scene(puzzle.cord(), 0))
  expect looks_knotted(drawn.whole, drawn.bridges) == puzzle.is_knotted

  // Away from a crossing, no strand's edge cuts into another's.
  dots = dots_of(drawn.whole)
  found = crossings(dots)
  for second in 0..dots.size {
    for first in 0..second - 6 {
      if dots[first].distance(dots[second]) >= cord_width + 2.0 * least_gap { continue }
      expect found.any(
        met => met.first.is_near(F64(first), 7.0) and met.second.is_near(F64(second), 7.0)
      )
    }
  }
}

test "in any game, the lines that are drawn can be read" (number: GameNumber, round: Round) {
  set_time_limit(120s)
  expect_readable_lines(number, round)
}

test "smoothing doesn't bring two crossings within four cord widths" {
  // With no margin in the check, this deal had two that were drawn 47.5 apart.
  expect_readable_lines(539_623, 7)
}
