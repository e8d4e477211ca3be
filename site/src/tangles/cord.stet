// A cord, with the record of how it was tangled: the moves, and the motions that made them.
import ../knots/diagram { Diagram }
import ../knots/history { History }
import ../knots/known { Origin }
import ../shapes/crossings { silhouette }
import ../shapes/point { Point }
import ./motion { Grip, Motion, frames_per_motion }

pub type Cord { pub readonly history: History, pub readonly motions: List<Motion> }
  claim not @motions.is_empty()

// Returns none if the motion starts from some other cord, or has a move that this one can't make.
pub fn Cord.begun(origin: Origin, motion: Motion) -> Cord? {
  claim if result is some(cord) { cord.history.origin == origin }

  Cord { history: try continued(History(origin), motion), motions: [motion] }
}

pub fn Cord.after(self, motion: Motion) -> Cord? {
  claim if result is some(cord) { cord.history.origin == @history.origin }

  Cord { history: try continued(copy @history, motion), motions: copy @motions + [motion] }
}

fn continued(take history: History, motion: Motion) -> History? {
  claim if result is some(longer) { longer.origin == old history.origin }

  if silhouette(motion.from).outline != history.diagram().outline() { return none }
  for timed in motion.moves {
    if not history.record(timed.move) { return none }
  }

  history
}

pub fn Cord.shape(self) -> read List<Point> { @motions[@motions.size - 1].to }

pub fn Cord.diagram(self) -> read Diagram { @history.diagram() }

// Frame 0 is the cord that it began as, and the last frame is the tangle.
pub fn Cord.last_frame(self) -> Int { @motions.size * frames_per_motion }

// The frame that's reached by playing this many backward from the tangle.
pub fn Cord.frame_after(self, undone: Int) -> Int {
  (@last_frame() - undone).clamp(0, @last_frame())
}

pub data Still { beads: List<Point>, diagram: Diagram, moves_made: Int, grip: Grip }

// What's on top at each crossing comes from the history, so a picture can't disagree with it.
pub fn Cord.still(self, frame: Int) -> Still {
  require 0 <= frame <= @last_frame()

  number = max(frame - 1, 0) / frames_per_motion
  motion = @motions[number]
  within = frame - number * frames_per_motion
  moves_before = @motions[..number].sum(earlier => earlier.moves.size)
  moves_made = moves_before + motion.moves.count(timed => timed.frame <= within)
  Still {
    beads: motion.shape_at(F64(within)),
    diagram: @history.stages[moves_made],
    moves_made,
    grip: motion.grip,
  }
}
