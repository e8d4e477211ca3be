// How practice goes up and down its levels, and what's remembered of that.
import json { Json }
import ../tangles/loops { Loop }

pub const top_level = 5
pub const full_run = 3

pub type Level = Int where 1 <= it <= top_level
pub type Run = Int where 0 <= it < full_run

// An answer is `aided` if it was right, but a loop had been lifted.
pub type Mark = right | aided | wrong

// What an answer did. It `completed` a run at the top level, which masters the kind.
pub type Outcome = stayed | uncounted | rose | fell | completed

// Where one visit has got to. `counted` has each answer that wasn't aided, with its level.
pub type Ladder {
  pub readonly level: Level,
  pub readonly run: Run,
  counted: ProofOnly<List<(Int, Mark)>>,
}
  claim ends_with_run(@counted, @level, @run)

spec fn ends_with_run(counted: [(Int, Mark)], level: Int, length: Int) -> Bool {
  length <= counted.size
    and every n in counted.size - length..counted.size { counted[n] == (level, Mark.right) }
}

pub fn Ladder.new(level: Level) -> Ladder {
  claim result.level == level and result.run == 0 and result.counted.is_empty()

  Ladder { level, run: 0, counted: proof_only([]) }
}

pub fn Ladder.climb(edit self, mark: Mark) -> Outcome {
  spec was = Int(old @level)
  spec run = Int(old @run)
  claim (Int(@level), Int(@run), result) == match mark {
    :aided => (was, run, Outcome.uncounted)
    :wrong => if was == 1 { (1, 0, Outcome.stayed) } else { (was - 1, 0, Outcome.fell) }
    :right if run < 2 => (was, run + 1, Outcome.stayed)
    :right => if was == 5 { (5, 0, Outcome.completed) } else { (was + 1, 0, Outcome.rose) }
  }

  // No level or mastery is had without three unaided right answers in a row, all at that level.
  claim @counted == if mark == :aided { old @counted } else { old @counted + [(was, mark)] }
  claim if @level > was or result == :completed {
    @level <= was + 1 and ends_with_run(@counted, was, 3)
  }

  if mark == :aided { return :uncounted }
  @counted = proof_only(@counted + [(Int(@level), mark)])
  if mark == :right and @run + 1 < full_run {
    @run += 1
    return :stayed
  }

  @run = 0
  if mark == :wrong {
    if @level == 1 { return :stayed }
    @level -= 1
    return :fell
  }

  if @level == top_level { return :completed }
  @level += 1
  :rose
}

pub data Standing { level: Level = 1, is_mastered: Bool = false }

// This is saved apart from the record of games, so that neither can change the other.
pub data Levels { standings: Map<Loop, Standing> = Map() }

Levels is Json

pub fn Levels.standing(self, kind: Loop) -> Standing { @standings.get(kind) else Standing {} }

// Notes the level that an answer has led to. Returns whether that answer first mastered the kind.
pub fn Levels.note(edit self, kind: Loop, level: Level, outcome: Outcome) -> Bool {
  spec before = old @standing(kind)
  claim @standing(kind).level == if outcome == :uncounted { before.level } else { level }
  claim @standing(kind).is_mastered == (before.is_mastered or outcome == :completed)
  claim result == (@standing(kind).is_mastered and not before.is_mastered)
  claim every other: Loop { other == kind or @standing(other) == old @standing(other) }

  if outcome == :uncounted { return false }
  was_mastered = @standing(kind).is_mastered
  @standings[kind] = Standing { level, is_mastered: was_mastered or outcome == :completed }
  outcome == :completed and not was_mastered
}
