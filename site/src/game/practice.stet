// The course of one visit to practice a kind of loop.
import ../tangles/lifts { frames_to_lift }
import ../tangles/loops { Loop }
import ./drills { is_drill_for }
import ./game { Call, is_right }
import ./levels { Ladder, Level, Mark, Outcome }
import ./rounds { Puzzle }

// `puzzle` is the one on the mat, and `call` is none while its question is open. The answer decides
// the next one's level, so `next` is dealt during the reveal. `lifted` is none until a lift is
// begun, and then counts the frames that have been lifted.
pub type Practice {
  pub readonly kind: Loop,
  pub readonly ladder: Ladder,
  pub readonly puzzle: Frozen<Puzzle>?,
  pub readonly call: Call?,
  pub readonly lifted: Int?,
  next: Frozen<Puzzle>?,
}
  claim @call is none or @puzzle is not none
  claim @next is none or @call is not none
  // Lifting stops short of the motions that would tell the twins apart.
  claim if @lifted is some(frames) {
    @puzzle is some(shown) and 0 <= frames <= frames_to_lift(shown.value.twins)
  }
  // Every question is one of the level that its answer counts at.
  claim if @call is none and @puzzle is some(asked) {
    is_drill_for(asked.value, @kind, @ladder.level)
  }
  claim if @next is some(waiting) { is_drill_for(waiting.value, @kind, @ladder.level) }

pub fn Practice.new(kind: Loop, level: Level) -> Practice {
  claim result.kind == kind and result.ladder.level == level and result.ladder.run == 0

  Practice { kind, ladder: Ladder(level), puzzle: none, call: none, lifted: none, next: none }
}

pub fn Practice.needs_puzzle(self) -> Bool {
  @puzzle is none or @call is not none and @next is none
}

pub fn Practice.add_puzzle(edit self, take puzzle: Puzzle) {
  require @needs_puzzle() and is_drill_for(puzzle, @kind, @ladder.level)
  claim identical(self, Practice { ..old self, puzzle: @puzzle, next: @next })

  if @puzzle is none { @puzzle = Frozen.of(puzzle) } else { @next = Frozen.of(puzzle) }
}

pub fn Practice.can_lift(self) -> Bool {
  @call is none and @puzzle is some(asked) and (@lifted else 0) < frames_to_lift(asked.value.twins)
}

// A lift has begun as soon as this is called, even if the cord hasn't moved.
pub fn Practice.lift_to(edit self, frames: Int) {
  require @call is none
    and @puzzle is some(asked)
    and 0 <= frames <= frames_to_lift(asked.value.twins)
  claim identical(self, Practice { ..old self, lifted: frames })

  @lifted = frames
}

// Returns none if no question is open. So a cord is answered only once.
pub fn Practice.answer(edit self, call: Call) -> Outcome? {
  claim (result is none) == (old @puzzle is none or old @call is not none)
  claim if result is none { identical(self, old self) } else { @call == call }
  claim identical(self, Practice { ..old self, ladder: @ladder, call: @call })

  // Only an unaided right answer adds to the run, and a wrong one always ends it.
  claim if result is some(outcome) and @puzzle is some(asked) {
    is_gain = outcome is :rose | :completed or @ladder.run == old @ladder.run + 1
    is_loss = @ladder.run == 0 and @ladder.level == max(old @ladder.level - 1, 1)
    if not is_right(asked.value, call) {
      is_loss and not is_gain
    } else if @lifted is none {
      is_gain
    } else {
      outcome == :uncounted and identical(@ladder, old @ladder)
    }
  }

  if @call is not none { return none }
  was_right = is_right((try @puzzle).value, call)
  mark: Mark = if not was_right { :wrong } else if @lifted is none { :right } else { :aided }
  @call = call
  @ladder.climb(mark)
}

// A cord can't be skipped.
pub fn Practice.advance(edit self) {
  claim if old @call is none { identical(self, old self) } else { @lifted is none }
  claim @kind == old @kind and identical(@ladder, old @ladder)

  if @call is none { return }
  @puzzle = @next.take()
  @call = none
  @lifted = none
}
