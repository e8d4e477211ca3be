// What's remembered from game to game: the best score, and which loops the player takes for knots.
import json { Json }
import ../tangles/loops { Loop }
import ./game { Call, is_fooled, is_right }
import ./rounds { Puzzle }

// Of the free cords with one kind of loop that the player has judged, how many were called knots.
pub data Tally { seen: Int = 0, mistaken: Int = 0 } where 0 <= mistaken <= seen <= most_seen

// No player gets near this. It only keeps a record that was edited by hand from overflowing.
const most_seen = 1_000_000

pub data Record { best_score: Int = 0, tallies: Map<Loop, Tally> = Map() }

Record is Json

pub fn Record.tally(self, kind: Loop) -> Tally { @tallies.get(kind) else Tally {} }

pub fn Record.count(edit self, kind: Loop, was_fooled: Bool) {
  spec before = old @tally(kind)
  claim if before.seen < most_seen {
    @tally(kind).seen == before.seen + 1
      and @tally(kind).mistaken == before.mistaken + if was_fooled { 1 } else { 0 }
  }

  claim every other: Loop { other == kind or @tally(other) == old @tally(other) }
  claim @best_score == old @best_score

  Tally { seen, mistaken } = @tally(kind)
  if seen == most_seen { return }
  @tallies[kind] = Tally {
    seen: seen + 1,
    mistaken: if was_fooled { mistaken + 1 } else { mistaken },
  }
}

// Whether a free cord fooled the player, or none if this answer didn't judge one.
pub fn judgment(puzzle: Puzzle, call: Call) -> Bool? {
  // A real knot, a right answer and a lapse of the clock are never counted against a loop.
  claim if result == some(true) {
    call == :knot and not puzzle.cord().history.is_knotted()
      or call == :no_knot and puzzle.is_pair and not puzzle.twin().history.is_knotted()
  }

  // Every free cord that's answered in time is counted, and a wrong answer is counted as wrong.
  claim (result is not none)
    == (call != :too_slow and (puzzle.is_pair or not puzzle.cord().history.is_knotted()))
  claim if result is some(was_fooled) { was_fooled != is_right(puzzle, call) }

  has_free_cord = puzzle.is_pair or not puzzle.is_knotted
  if has_free_cord and call != :too_slow { is_fooled(puzzle, call) } else { none }
}

pub fn Tally.percent(self) -> Int {
  claim if @seen > 0 {
    result * @seen <= 100 * @mistaken < (result + 1) * @seen
  } else {
    result == 0
  }

  if @seen == 0 { 0 } else { 100 * @mistaken / @seen }
}

// The loops that fool the player most often come first, and those never seen come last.
pub fn Record.ranking(self) -> List<Loop> {
  claim is_permutation(result, Loop.all)
  claim every n in 1..result.size {
    @tally(result[n - 1]).percent() >= @tally(result[n]).percent()
  }

  Loop.all.sorted_by(kind => {
    tally = @tally(kind)
    (-tally.percent(), -tally.mistaken, tally.seen == 0)
  })
}

pub fn Record.weakness(self) -> Loop? {
  claim match result {
    some(worst) => @tally(worst).mistaken > 0
      and every kind: Loop { @tally(kind).percent() <= @tally(worst).percent() }
    none => every kind: Loop { @tally(kind).mistaken == 0 }
  }

  @ranking().first_where(kind => @tally(kind).mistaken > 0)
}
