// Follows each crossing between the frames, where the order of the crossings alone wouldn't show
// that one had come apart and another had formed.
import ../game/rounds { GameNumber, Round, deal }
import ../knots/diagram { Diagram }
import ../shapes/crossings { Silhouette, silhouette }
import ./motion { Motion, frames_per_motion }

const steps_per_frame = 128

// This is the test's own, in beads.
const longest_step = 2.0

fn is_one_step(before: Silhouette, after: Silhouette) -> Bool {
  for at, place in before.places {
    if not place.is_near(after.places[at], longest_step) { return false }
  }

  true
}

// `stages` is the cord before this frame, and after each move that's recorded for it.
fn expect_sliding(motion: Motion, frame: Int, stages: [Diagram]) {
  var last = silhouette(motion.shape_at(F64(frame - 1))), stage = 0
  if stages.size == 1 and is_one_step(last, silhouette(motion.shape_at(F64(frame)))) { return }
  for step in 1..=steps_per_frame {
    seen = silhouette(motion.shape_at(F64(frame - 1) + F64(step) / F64(steps_per_frame)))
    if seen.outline == stages[stage].outline() {
      expect is_one_step(last, seen)
      last = seen
    } else if stages.get(stage + 1)?.outline() == seen.outline {
      (last, stage) = (seen, stage + 1)
    }
  }

  expect stage == stages.size - 1
}

fn expect_no_jumps(number: GameNumber, round: Round) {
  puzzle = deal(number, round)
  for cord in [puzzle.cord(), puzzle.twin()] {
    var made = 0
    for motion in cord.motions {
      for frame in 1..=frames_per_motion {
        due = motion.moves.count(timed => timed.frame == frame)
        expect_sliding(motion, frame, cord.history.stages[made..=made + due])
        made += due
      }
    }
  }
}

test "in any game, crossings only slide, but for the recorded moves" (
  number: GameNumber,
  round: Round,
) {
  set_time_limit(120s)
  expect_no_jumps(number, round)
}

test "a hook doesn't jump along the cord" {
  // Each of these deals had one, when only whole frames were compared.
  (number, round) = each((377, 11), (30, 6), (206, 9), (450, 3))
  expect_no_jumps(number, round)
}
