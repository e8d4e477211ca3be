// Watches a cord go from one shape to another, and writes down each move that it makes on the way.
// If anything happens that isn't one of the three moves, the whole motion is refused.
import ../knots/diagram { Diagram }
import ../knots/moves { Curl, Lap, Move, Triangle, apply, curl_at, lap_at }
import ../shapes/crossings { Silhouette, silhouette }
import ../shapes/curve { between }
import ../shapes/point { Point }

pub const frames_per_motion = 42

// The time between two frames is halved this often, to tell apart moves that come close together.
const most_halvings = 7

// A crossing that has gone more beads than this between two looks may not be the same crossing.
const longest_drift = 1.0

// The beads that are picked up. Each time that they come to another strand, the next of `goes_over`
// says whether they go over it or under it.
pub data Grip { start: Int = 0, end: Int = 0, goes_over: List<Bool> = [true] }

// `frame` is the first in which the move has been made.
pub data TimedMove { frame: Int, move: Move }

pub type Motion {
  pub readonly from: List<Point>,
  pub readonly to: List<Point>,
  pub readonly grip: Grip,
  pub readonly moves: List<TimedMove>,
}
  // No move has been made in frame 0, and by the last frame they all have, in the order listed.
  claim every timed in @moves { 1 <= timed.frame <= frames_per_motion }
  claim every n, timed in @moves {
    every earlier in @moves[..n] { earlier.frame <= timed.frame }
  }

// How much of its way a motion has gone by this frame. It starts and stops gently.
pub fn share_at(frame: F64) -> F64 {
  time = frame / F64(frames_per_motion)
  time * time * (3.0 - 2.0 * time)
}

pub fn Motion.shape_at(self, frame: F64) -> List<Point> {
  claim if frame == F64(frames_per_motion) { identical(result, @to) }

  // Rounding would leave the beads a hair from `to`, which is the shape that gets checked.
  if frame == F64(frames_per_motion) { return @to }
  between(@from, @to, share_at(frame))
}

// The same motion, played backward.
pub fn Motion.reversed(self) -> Motion {
  moves = @moves.reversed().map(timed => {
    TimedMove { frame: frames_per_motion + 1 - timed.frame, move: timed.move.opposite() }
  })

  Motion { from: @to, to: @from, grip: @grip, moves }
}

// The diagram that these moves lead to, or none if one of them can't be made.
spec fn replayed(start: Diagram, moves: [TimedMove]) -> Diagram? {
  last = moves.last() else return start
  apply(try replayed(start, moves[..moves.size - 1]), last.move)
}

// Whether a frame's shape crosses itself just as the moves that have come by then say.
spec fn shows_its_moves(start: Diagram, motion: Motion, frame: Int) -> Bool {
  replayed(start, motion.moves.filter(timed => timed.frame <= frame)) is some(reached)
    and reached.outline() == silhouette(motion.shape_at(F64(frame))).outline
}

pub fn watch(
  diagram: Diagram,
  take from: List<Point>,
  take to: List<Point>,
  grip: Grip,
) -> Motion? {
  claim if result is some(motion) {
    every frame in 0..=frames_per_motion { shows_its_moves(diagram, motion, frame) }
  }

  var watcher = Watcher {
    motion: Motion { from, to, grip, moves: [] },
    start: proof_only(diagram),
    diagram,
  }

  var before = watcher.look(0.0)
  if before.seen.outline != diagram.outline() { return none }
  for frame in 1..frames_per_motion + 1 {
    invariant watcher.start == diagram and watcher.diagram.outline() == before.seen.outline
    invariant every seen in 0..frame { shows_its_moves(diagram, watcher.motion, seen) }

    after = watcher.look(F64(frame))
    if not watcher.explain(before, after, frame, most_halvings) { return none }
    prove watcher.motion.moves.filter(timed => timed.frame <= frame) == watcher.motion.moves
    prove shows_its_moves(diagram, watcher.motion, frame)

    before = after
  }

  take watcher.motion
}

type Watcher { motion: Motion, start: ProofOnly<Diagram>, diagram: Diagram, strands_met: Int = 0 }
  claim replayed(@start, @motion.moves) == @diagram

type Look { time: F64, seen: Silhouette }

fn Watcher.look(self, time: F64) -> Look { Look { time, seen: silhouette(@motion.shape_at(time)) } }

// Records the moves between two looks, and returns false if no legal moves account for the change.
fn Watcher.explain(edit self, before: Look, after: Look, frame: Int, halvings: Int) -> Bool {
  proved require 1 <= frame <= frames_per_motion
  proved require every timed in @motion.moves { timed.frame <= frame }
  proved require @diagram.outline() == before.seen.outline
  claim if result { @diagram.outline() == after.seen.outline }
  claim every timed in @motion.moves { timed.frame <= frame }
  claim @start == old @start
    and identical(@motion.from, old @motion.from)
    and identical(@motion.to, old @motion.to)
  claim every seen in 0..frame {
    @motion.moves.filter(timed => timed.frame <= seen)
      == (old @motion.moves).filter(timed => timed.frame <= seen)
  }

  if has_only_drifted(before.seen, after.seen) { return true }
  if halvings > 0 {
    middle = @look((before.time + after.time) / 2.0)
    return @explain(before, middle, frame, halvings - 1)
      and @explain(middle, after, frame, halvings - 1)
  }

  move = @guess(before.seen, after.seen) else return false
  next = apply(@diagram, move) else return false
  if next.outline() != after.seen.outline { return false }
  if move is :add_curl(_) | :overlap(_) { @strands_met += 1 }
  @diagram = next
  @motion.moves.push(TimedMove { frame, move })
  true
}

// The order of the passes isn't enough, since crossings can come apart and form again elsewhere.
fn has_only_drifted(before: Silhouette, after: Silhouette) -> Bool {
  if before.outline != after.outline { return false }
  for at, place in before.places {
    if not place.is_near(after.places[at], longest_drift) { return false }
  }

  true
}

fn Watcher.guess(self, before: Silhouette, after: Silhouette) -> Move? {
  goes_over = @motion.grip.goes_over[@strands_met % @motion.grip.goes_over.size]
  match after.outline.size - before.outline.size {
    2 => :add_curl(Curl { at: try smallest_curl(after), is_over: goes_over })
    -2 => :remove_curl(try curl_at(@diagram, try smallest_curl(before)))
    4 => :overlap(new_lap(after, try smallest_lap(after), @motion.grip, goes_over))
    -4 => :separate(try lap_at(@diagram, try smallest_lap(before)))
    0 => :slide(try changed_triangle(before, after))
    else => none
  }
}

// A curl or a lap that has just appeared, or is about to go, is far smaller than any other.
fn smallest_curl(seen: Silhouette) -> Int? {
  curls = positions(seen).filter(at => seen.outline[at] == at + 1)
  curls.min_by(at => stretch(seen, at))
}

fn smallest_lap(seen: Silhouette) -> Int? {
  laps = positions(seen).filter(at => {
    (seen.outline[at] - seen.outline[at + 1]).abs() == 1 and other_side(seen, at) > at + 1
  })

  laps.min_by(at => stretch(seen, at) + stretch(seen, other_side(seen, at)))
}

// The position of each pass that has another after it.
fn positions(seen: Silhouette) -> List<Int> {
  List.filled_by(max(seen.outline.size - 1, 0), at => at)
}

fn stretch(seen: Silhouette, at: Int) -> F64 { seen.places[at + 1] - seen.places[at] }

fn other_side(seen: Silhouette, at: Int) -> Int { min(seen.outline[at], seen.outline[at + 1]) }

fn new_lap(seen: Silhouette, first: Int, grip: Grip, goes_over: Bool) -> Lap {
  second = other_side(seen, first)
  is_first_held = F64(grip.start) <= seen.places[first] <= F64(grip.end)
  is_same_way = seen.outline[first] == second
  Lap { first, second, is_first_over: is_first_held == goes_over, is_same_way }
}

// A slide changes the partners of six passes, which are the triangle's three sides.
fn changed_triangle(before: Silhouette, after: Silhouette) -> Triangle? {
  changed = positions(after).filter(at => before.outline[at] != after.outline[at])
  [first, _, second, _, third, ..] = changed else return none
  Triangle { first, second, third }
}
