// A decoy has just the shape of a known knot, but with one crossing switched, so that it's no knot.
// This finds how to make one from a plain cord, by unpicking it and then playing that backward.
import random { Rng }
import ../knots/diagram { Diagram }
import ../knots/moves { apply }
import ../shapes/crossings { crossings }
import ../shapes/curve { evened, heading, spliced }
import ../shapes/point { Point }
import ../shapes/readable { is_smooth }
import ./cord { Cord }
import ./motion { Grip, Motion, watch }
import ./poses { straight }

const most_pulls_tried = 1500

// Returns none if it finds no way, as when the switch has only made another knot.
pub fn decoy(take diagram: Diagram, take beads: List<Point>, edit rng: Rng) -> Cord? {
  var pulls = List<Motion>()
  loop {
    if simplifying(diagram, beads, straight(beads.size), Grip {}) is some(last) {
      var cord = try Cord.begun(:plain, last.reversed())
      for pull in reverse pulls { cord = try cord.after(pull.reversed()) }
      return cord
    }

    pull = try find_pull(diagram, beads, edit rng)
    for timed in pull.moves { diagram = try apply(diagram, timed.move) }
    beads = pull.to
    pulls.push(pull)
  }
}

// Looks for a stretch of cord that can be pulled in to leave one or two fewer crossings. More at
// once would be hard to follow.
fn find_pull(diagram: Diagram, beads: [Point], edit rng: Rng) -> Motion? {
  for _ in 0..most_pulls_tried {
    (one, other) = (rng.between(2, beads.size - 3), rng.between(2, beads.size - 3))
    (start, end) = (min(one, other), max(one, other))
    if end - start < 8 { continue }
    pulled = spliced(beads, start, end, shortcut(beads, start, end, 40.0 + 260.0 * rng.float()))
    if not (1 <= diagram.crossing_count() - crossings(pulled).size <= 2) { continue }
    if not is_smooth(evened(pulled)) { continue }
    if simplifying(diagram, beads, pulled, Grip { start, end }) is some(pull) { return pull }
  }

  none
}

// A motion that makes no new crossings on its way, as a cord that's being pulled wouldn't.
fn simplifying(diagram: Diagram, from: [Point], to: [Point], grip: Grip) -> Motion? {
  motion = try watch(diagram, from.list(), to.list(), grip)
  if motion.moves.any(timed => timed.move is :add_curl(_) | :overlap(_)) { none } else { motion }
}

// A Bézier curve from one bead to another, which leaves and arrives the way that the cord does.
fn shortcut(beads: [Point], start: Int, end: Int, handle: F64) -> List<Point> {
  (from, to) = (beads[start], beads[end])
  leaving = from.plus(heading(beads, start).times(handle))
  arriving = to.minus(heading(beads, end).times(handle))
  List.filled_by(end - start + 1, at => {
    share = F64(at) / F64(end - start)
    middle = leaving.toward(arriving, share)
    early = from.toward(leaving, share).toward(middle, share)
    late = middle.toward(arriving.toward(to, share), share)
    early.toward(late, share)
  })
}
