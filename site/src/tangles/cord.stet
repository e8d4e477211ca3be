// A cord, with the record of how it was tangled: the moves, and the motions that made them.
import ../knots/diagram { Diagram }
import ../knots/history { History }
import ../knots/known { Origin }
import ../knots/moves { Move }
import ../shapes/crossings { silhouette }
import ../shapes/point { Point }
import ./motion { Grip, Motion, frames_per_motion }

pub type Cord { pub readonly history: History, pub readonly motions: List<Motion> }
  claim not @motions.is_empty()
  // The moves that guarantee the answer are just those that the motions show, in the same order.
  claim @history.moves == moves_in(@motions)
  // Each motion starts from a picture of the cord as the earlier ones left it.
  claim every n, motion in @motions {
    silhouette(motion.from).outline == @history.stages[moves_in(@motions[..n]).size].outline()
  }

spec fn moves_in(motions: [Motion]) -> [Move] {
  motions.flat_map(motion => motion.moves.map(timed => timed.move))
}

// Returns none if the motion starts from some other cord, or has a move that this one can't make.
pub fn Cord.begun(origin: Origin, motion: Motion) -> Cord? {
  claim if result is some(cord) { cord.history.origin == origin }

  Cord { history: try continued(History(origin), motion), motions: [motion] }
}

pub fn Cord.after(self, motion: Motion) -> Cord? {
  claim if result is some(cord) { cord.history.origin == @history.origin }

  Cord { history: try continued(copy @history, motion), motions: copy @motions + [motion] }
}

fn continued(take history: History, motion: Motion) -> History? {
  claim if result is some(longer) {
    longer.origin == old history.origin
      and longer.moves == old history.moves + motion.moves.map(timed => timed.move)
      and longer.stages[..old history.stages.size] == old history.stages
      and silhouette(motion.from).outline == (old history).diagram().outline()
  }

  if silhouette(motion.from).outline != history.diagram().outline() { return none }
  for timed in motion.moves {
    if not history.record(timed.move) { return none }
  }

  history
}

pub fn Cord.shape(self) -> read List<Point> { @motions[@motions.size - 1].to }

pub fn Cord.diagram(self) -> read Diagram { @history.diagram() }

// Frame 0 is the cord that it began as, and the last frame is the tangle.
pub fn Cord.last_frame(self) -> Int { @motions.size * frames_per_motion }

// The frame that's reached by playing this many backward from the tangle.
pub fn Cord.frame_after(self, undone: Int) -> Int {
  (@last_frame() - undone).clamp(0, @last_frame())
}

// How many moves have come by this frame, if the motions are played one after another.
pub spec fn moves_due(motions: [Motion], frame: Int) -> Int {
  last = motions.last() else return 0
  earlier = motions[..motions.size - 1]
  start = earlier.size * frames_per_motion
  moves_due(earlier, frame) + last.moves.count(timed => start + timed.frame <= frame)
}

pub data Still { beads: List<Point>, diagram: Diagram, moves_made: Int, grip: Grip }

// What's on top at each crossing comes from the history, so a picture can't disagree with it.
pub fn Cord.still(self, frame: Int) -> Still {
  require 0 <= frame <= @last_frame()
  claim result.moves_made == moves_due(@motions, frame)
  claim result.diagram == @history.stages[result.moves_made]

  // The question is drawn from the last frame, and the reveal ends at the first.
  claim if frame == @last_frame() {
    identical(result.beads, @shape()) and result.diagram == @diagram()
  }

  claim if frame == 0 { result.diagram == @history.origin.diagram() }

  number = max(frame - 1, 0) / frames_per_motion
  motion = @motions[number]
  within = frame - number * frames_per_motion
  moves_before = @motions[..number].sum(earlier => earlier.moves.size)
  moves_made = moves_before + motion.moves.count(timed => timed.frame <= within)
  proof all_are_due(@motions[..number], frame)
  proof none_are_due_later(@motions, number, frame)
  Still {
    beads: motion.shape_at(F64(within)),
    diagram: @history.stages[moves_made],
    moves_made,
    grip: motion.grip,
  }
}

// Once motions are over, all their moves have come.
proof fn all_are_due(motions: [Motion], frame: Int) {
  claim if frame >= motions.size * frames_per_motion {
    moves_due(motions, frame) == moves_in(motions).size
      and moves_due(motions, frame) == motions.sum(motion => motion.moves.size)
  }

  if motions.size > 0 {
    earlier = motions[..motions.size - 1]
    all_are_due(earlier, frame)
  }
}

// The motions after the one that's being played add nothing.
proof fn none_are_due_later(motions: [Motion], playing: Int, frame: Int) {
  require 0 <= playing < motions.size and frame <= (playing + 1) * frames_per_motion
  claim moves_due(motions, frame) == moves_due(motions[..playing + 1], frame)

  if playing + 1 < motions.size {
    none_are_due_later(motions[..motions.size - 1], playing, frame)
  }
}
