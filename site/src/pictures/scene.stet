// All that a picture may know of a cord. The views draw from this, and not from the cord itself,
// so that the claims here are about what's shown.
import ../knots/diagram { Diagram }
import ../shapes/point { Point }
import ../shapes/readable { cord_width, gap_width, is_as_promised }
import ../tangles/cord { Cord, Still, moves_due }
import ../tangles/lifts { can_be_lifted, frames_to_lift, is_fair_at, is_stop }
import ../tangles/motion { Grip, frames_per_motion }
import ../tangles/twins { Twins, differ_only_at }

pub type Ending = straight | knot

// `progress` goes from 0 to 1 as the cord is pulled, and `ending` is none until it's taut. The dark
// edge is drawn under the cord, so what shows of it on each side is the gap.
pub data Scene {
  beads: List<Point>,
  diagram: Diagram,
  held: Grip?,
  progress: F64,
  edge_width: F64,
  ending: Ending?,
}

// `undone` is how many frames of the tangling have been played backward. The first `lifted` of
// them were played while the question was open. The ends don't move for those, since how far they'd
// go depends on how many frames are left, which differs between twins.
pub fn scene(cord: Cord, undone: Int, lifted: Size = 0) -> Scene {
  // Before it's pulled, a cord shows the tangle that was checked, and nothing of how it was made.
  claim if undone == 0 {
    identical(result.beads, cord.shape())
      and result.diagram == cord.diagram()
      and result.held is none
      and result.progress == 0.0
      and result.ending is none
  }

  // All through the pull, what's on top is what the recorded moves so far have made it.
  claim result.diagram == cord.history.stages[moves_due(cord.motions, cord.frame_after(undone))]

  // The gap is half a cord wide to begin with, and is never less than half of that.
  claim if undone == 0 { result.edge_width == 2.0 * cord_width }
  claim result.edge_width >= 1.5 * cord_width

  // Once it's taut, it's the cord that it began as, and is stamped as that.
  claim (result.ending is not none) == (undone >= cord.last_frame())
  claim if result.ending is some(ending) {
    result.diagram == cord.history.origin.diagram()
      and (ending == :straight) == result.diagram.passes.is_empty()
  }

  frame = cord.frame_after(undone)
  Still { beads, diagram, grip, .. } = take cord.still(frame)
  is_knotted = cord.history.is_knotted()

  // The gaps close up a little as a knot bites.
  is_biting = is_knotted and frame < frames_per_motion
  slack = if is_biting { F64(frame) / F64(frames_per_motion) } else { 1.0 }
  is_at_rest = undone <= 0 or undone == lifted and is_stop(lifted)
  pulled = cord.last_frame() - frame - lifted
  Scene {
    beads,
    diagram,
    held: if not is_at_rest and frame > 0 and grip.end > 0 { grip } else { none },
    progress: if pulled > 0 { F64(pulled) / F64(cord.last_frame() - lifted) } else { 0.0 },
    edge_width: cord_width + gap_width * (1.0 + slack),
    ending: if frame > 0 { none } else if is_knotted { Ending.knot } else { Ending.straight },
  }
}

// Whichever twin is asked about, its scene can be read, and is the same but for one crossing. That
// covers any field that's added to a scene later.
pub proof fn a_question_gives_nothing_away(twins: Twins) {
  claim if scene(twins.knotted, 0) returns knotted {
    if scene(twins.free, 0) returns free {
      Scene { ..knotted, diagram: free.diagram } == free
        and differ_only_at(knotted.diagram, free.diagram, twins.switched)
    }
  }

  claim if scene(twins.free, 0) returns free { is_as_promised(free.beads) }
}

// The same goes for every frame of every lift. And each stop is as plain to read as a question.
pub proof fn a_lift_gives_nothing_away(twins: Twins, lifted: Size) {
  require can_be_lifted(twins) and lifted <= frames_to_lift(twins)
  claim if scene(twins.knotted, lifted, lifted: lifted) returns knotted {
    if scene(twins.free, lifted, lifted: lifted) returns free {
      Scene { ..knotted, diagram: free.diagram } == free
        and any switched: Int { differ_only_at(knotted.diagram, free.diagram, switched) }
    }
  }

  claim if scene(twins.free, lifted, lifted: lifted) returns free {
    free.ending is none and free.progress == 0.0 and free.edge_width == 2.0 * cord_width
  }

  claim if is_stop(lifted) and scene(twins.free, lifted, lifted: lifted) returns free {
    is_as_promised(free.beads) and free.held is none
  }

  prove is_fair_at(twins, lifted)
  prove twins.knotted.frame_after(lifted) >= frames_per_motion
    and twins.free.frame_after(lifted) >= frames_per_motion
}
