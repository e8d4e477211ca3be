// The kinds of loop that disguise a cord, and how each is pulled out of it.
import json { Json }
import random { Rng }
import ../knots/diagram { Diagram, Pass }
import ../knots/moves { Move }
import ../shapes/crossings { silhouette }
import ../shapes/curve { heading, restrung, spliced, through }
import ../shapes/point { Point, point }
import ./cord { Cord }
import ./motion { Grip }

// `fewest` and `most` are the crossings that one such loop may add.
pub table Loop | fewest: Int | most: Int {
  curl         | 1           | 1
  twist        | 1           | 1
  fold         | 2           | 6
  coil         | 3           | 7
  slip         | 4           | 6
}

Loop is Json

// `from` is the old shape, with beads crowded together where the loop will come from.
pub data Gesture { from: List<Point>, to: List<Point>, grip: Grip }

// Each outline runs along the cord from x = -1 to 1, and reaches out from it as far as y = 1.
const ring: List<(F64, F64)> = [(0, 0.17), (0.7, 0.6), (0, 1), (-0.7, 0.6), (0, 0.17)]
const bight: List<(F64, F64)> = [(-0.6, 0.25), (-0.8, 0.72), (0, 1), (0.8, 0.72), (0.6, 0.25)]

// This many beads on each side of the place that's picked become the loop.
const half_stretch = 3

// `previous` is the last loop that was made, since a twist is a curl on the tip of another.
pub fn gesture(kind: Loop, beads: [Point], previous: Grip?, edit rng: Rng) -> Gesture {
  var at = rng.between(half_stretch + 2, beads.size - half_stretch - 3)
  var side = if rng.chance(0.5) { 1.0 } else { -1.0 }
  var goes_over = rng.chance(0.5)
  if kind == :twist and previous is some(last) {
    at = (last.start + last.end) / 2 + rng.between(-2, 2)
    side = outer_side(beads, at)
    goes_over = not last.goes_over[0]
  }

  (start, end) = (at - half_stretch, at + half_stretch)
  along = heading(beads, at)
  out = point(-along.y, along.x).times(side).turned((rng.float() - 0.5) * 0.9)
  guides =
    outline(kind, edit rng).map(((x, y)) => beads[at].plus(along.times(x)).plus(out.times(y)))
  middle = through([beads[start]] + guides + [beads[end]])
  Gesture {
    from: spliced(beads, start, end, restrung(beads[start..=end], middle.size)),
    to: spliced(beads, start, end, middle),
    grip: Grip {
      start,
      end: start + middle.size - 1,
      goes_over: if kind == :slip { [goes_over, not goes_over] } else { [goes_over] },
    },
  }
}

// A loop can turn into something else as it settles. The player's record goes by its kind, so it's
// kept only if it was made by the moves that make that kind.
pub fn is_made_by(kind: Loop, moves: [Move]) -> Bool {
  if moves.any(move => move is :remove_curl(_) | :separate(_)) { return false }
  curls = moves.count(move => move is :add_curl(_))
  overlaps = moves.count(move => move is :overlap(_))
  match kind {
    :curl | :twist => curls == 1 and overlaps == 0
    :fold => curls == 0 and overlaps >= 1
    :coil => curls == 1 and overlaps >= 1
    :slip => curls == 0 and overlaps >= 2
  }
}

// A loop that's pulled out from beside a crossing can take that along, and then it may look woven.
pub fn lies_like(kind: Loop, cord: Cord, grip: Grip) -> Bool {
  places = silhouette(cord.shape()).places
  is_held = places.map(along => F64(grip.start) <= along <= F64(grip.end))
  var goes_over = false, goes_under = false
  for at, pass in cord.diagram().passes {
    if not is_held[at] or is_held[pass.partner] { continue }
    if pass.is_over { goes_over = true } else { goes_under = true }
  }

  (goes_over and goes_under) == (kind == :slip)
}

// Two loops of one kind can add up to a loop of another, which is what the player would then see.
pub fn shows_no_other_kind(diagram: Diagram, kind: Loop) -> Bool {
  for tip in 1..diagram.passes.size - 2 {
    if deep_loop_at(diagram.passes, tip) is some(seen) and seen != kind { return false }
  }

  true
}

// The loop, if it's at least two crossings deep, whose tip comes just after the pass at `tip`.
fn deep_loop_at(passes: [Pass], tip: Int) -> Loop? {
  if passes[tip].partner == tip + 1 and passes[tip - 1].partner == tip + 2 {
    return if passes[tip - 1].is_over == passes[tip].is_over { Loop.fold } else { Loop.twist }
  }

  // Follow the two sides back from the tip, for as long as they cross the same strands together.
  for depth in 0..=tip {
    (one, other) = (passes[tip - depth], try passes.get(tip + 1 + depth))
    if (one.partner - other.partner).abs() != 1 or one.is_over != other.is_over { return none }
    if one.is_over != passes[tip].is_over { return Loop.slip }
  }

  none
}

fn outline(kind: Loop, edit rng: Rng) -> List<(F64, F64)> {
  size = rng.float()
  match kind {
    :curl | :twist => scaled(ring, 60.0 + 25.0 * size, 105.0 + 45.0 * size)
    :coil => scaled(ring, 110.0 + 90.0 * size, 190.0 + 140.0 * size)
    :fold => scaled(bight, 60.0 + 50.0 * rng.float(), 130.0 + 190.0 * size)
    :slip => scaled(bight, 55.0 + 35.0 * rng.float(), 190.0 + 170.0 * size)
  }
}

fn scaled(corners: [(F64, F64)], width: F64, reach: F64) -> List<(F64, F64)> {
  corners.map(((x, y)) => (x * width, y * reach))
}

// The side that the cord bends away from.
fn outer_side(beads: [Point], at: Int) -> F64 {
  if heading(beads, at - 2).cross(heading(beads, at + 2)) > 0.0 { -1.0 } else { 1.0 }
}
