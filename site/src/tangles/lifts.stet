// To lift a loop is to play one motion backward, while the question is still open. That's fair only
// for the motions that the twins share. `lifted` is how many frames have been played.
import ../shapes/readable { is_readable }
import ./motion { frames_per_motion }
import ./twins { Twins, only_difference }

// The knot is loosened, and then tossed. Each motion after those makes one loop.
const bare_motions = 2

// How many frames it takes to lift every loop, from either twin.
pub fn frames_to_lift(twins: Twins) -> Int {
  (twins.knotted.motions.size - bare_motions) * frames_per_motion
}

pub fn is_stop(lifted: Int) -> Bool { lifted % frames_per_motion == 0 }

// The tangler isn't trusted for this. Every frame that lifting can reach is looked at.
pub fn can_be_lifted(twins: Twins) -> Bool {
  claim if result {
    twins.free.motions.size >= twins.knotted.motions.size > bare_motions
  }

  claim if result {
    every lifted in 0..=frames_to_lift(twins) { is_fair_at(twins, lifted) }
  }

  last = frames_to_lift(twins)
  if last <= 0 or twins.free.motions.size < twins.knotted.motions.size { return false }
  for lifted in 0..=last {
    if not is_fair_at(twins, lifted) { return false }
  }

  bare = twins.knotted.still(twins.knotted.frame_after(last))
  bare.diagram.crossing_count() == twins.knotted.history.origin.diagram().crossing_count()
}

pub fn is_fair_at(twins: Twins, lifted: Int) -> Bool {
  knotted = twins.knotted.still(twins.knotted.frame_after(lifted))
  free = twins.free.still(twins.free.frame_after(lifted))
  knotted.beads == free.beads
    and knotted.grip == free.grip
    and only_difference(knotted.diagram, free.diagram) is not none
    and (not is_stop(lifted) or is_readable(free.beads))
}
