// What's remembered from game to game: the best score, the mistakes made with each kind of loop,
// and which games have been played.
import json { Json }
import ../tangles/loops { Loop }
import ./game { Call, Game, is_fooled, is_right }
import ./rounds { GameNumber, Puzzle, round_count }

// Of the free cords with one kind of loop that the player has judged, how many were called knots.
pub data Tally { seen: Int = 0, mistaken: Int = 0 } where 0 <= mistaken <= seen <= most_seen

// No player gets near this. It only keeps a record that was edited by hand from overflowing.
const most_seen = 1_000_000

// A game has been played once any of its rounds has been answered.
pub data Record {
  best_score: Int = 0,
  tallies: Map<Loop, Tally> = Map(),
  played: Set<GameNumber> = Set(),
}

Record is Json

pub fn Record.tally(self, kind: Loop) -> Tally { @tallies.get(kind) else Tally {} }

pub fn Record.new_game(self, number: GameNumber, is_timed: Bool) -> Game {
  claim result.number == number and result.is_timed == is_timed
  claim result.is_replay == @played.has(number)

  Game(number, is_timed, is_replay: @played.has(number))
}

// Notes the answer that has just been given in this game.
pub fn Record.note_answer(edit self, game: Game) {
  require game.phase() == :revealing
  claim every number: GameNumber {
    @played.has(number) == (number == game.number or old @played.has(number))
  }

  // Only the last answer of a first play against the clock can raise the best score.
  spec sets_score = not game.is_replay and game.is_timed and game.answers.size == round_count
  claim if sets_score { @best_score == max(old @best_score, game.score(round_count)) }
  claim if not sets_score { @best_score == old @best_score }

  // A first play's answer is counted under its round's loop, if it judged a free cord.
  spec asked = game.puzzles[game.round].value
  spec judged = judgment(asked, game.answers[game.round].call)
  claim every kind: Loop {
    before = old @tally(kind)
    if game.is_replay or judged is none or kind != asked.twins.disguise {
      @tally(kind) == before
    } else if before.seen < most_seen {
      @tally(kind).seen == before.seen + 1
        and @tally(kind).mistaken == before.mistaken + if judged == some(true) { 1 } else { 0 }
    }
  }

  @played.add(game.number)
  if game.is_replay { return }
  puzzle = game.puzzles[game.round].value
  if judgment(puzzle, game.answers[game.round].call) is some(was_fooled) {
    @count(puzzle.twins.disguise, was_fooled)
  }

  if game.is_timed and game.answers.size == round_count {
    @best_score = max(@best_score, game.score(round_count))
  }
}

// Notes an answer to one of this game's cords that a link dealt on its own.
pub fn Record.note_shared_answer(edit self, number: GameNumber) {
  claim identical(self, Record { ..old self, played: @played })
  claim every other: GameNumber {
    @played.has(other) == (other == number or old @played.has(other))
  }

  // The player now knows one of its answers, so the game can't count any more.
  claim @new_game(number, is_timed: true).is_replay

  @played.add(number)
}

fn Record.count(edit self, kind: Loop, was_fooled: Bool) {
  spec before = old @tally(kind)
  claim if before.seen < most_seen {
    @tally(kind).seen == before.seen + 1
      and @tally(kind).mistaken == before.mistaken + if was_fooled { 1 } else { 0 }
  }

  claim every other: Loop { other == kind or @tally(other) == old @tally(other) }
  claim @best_score == old @best_score and identical(@played, old @played)

  Tally { seen, mistaken } = @tally(kind)
  if seen == most_seen { return }
  @tallies[kind] = Tally {
    seen: seen + 1,
    mistaken: if was_fooled { mistaken + 1 } else { mistaken },
  }
}

// Whether a free cord fooled the player, or none if this answer didn't judge one.
pub fn judgment(puzzle: Puzzle, call: Call) -> Bool? {
  // A real knot, a right answer and a lapse of the clock are never counted against a loop.
  claim if result == some(true) {
    call == :knot and not puzzle.cord().history.is_knotted()
      or call == :no_knot and puzzle.is_pair and not puzzle.twin().history.is_knotted()
  }

  // Every free cord that's answered in time is counted, and a wrong answer is counted as wrong.
  claim (result is not none)
    == (call != :too_slow and (puzzle.is_pair or not puzzle.cord().history.is_knotted()))
  claim if result is some(was_fooled) { was_fooled != is_right(puzzle, call) }

  has_free_cord = puzzle.is_pair or not puzzle.is_knotted
  if has_free_cord and call != :too_slow { is_fooled(puzzle, call) } else { none }
}

pub fn Tally.percent(self) -> Int {
  claim if @seen > 0 {
    result * @seen <= 100 * @mistaken < (result + 1) * @seen
  } else {
    result == 0
  }

  if @seen == 0 { 0 } else { 100 * @mistaken / @seen }
}

// The loops that fool the player most often come first, and those never seen come last.
pub fn Record.ranking(self) -> List<Loop> {
  claim is_permutation(result, Loop.all)
  claim every n in 1..result.size {
    @tally(result[n - 1]).percent() >= @tally(result[n]).percent()
  }

  Loop.all.sorted_by(kind => {
    tally = @tally(kind)
    (-tally.percent(), -tally.mistaken, tally.seen == 0)
  })
}

pub fn Record.weakness(self) -> Loop? {
  claim match result {
    some(worst) => @tally(worst).mistaken > 0
      and every kind: Loop { @tally(kind).percent() <= @tally(worst).percent() }
    none => every kind: Loop { @tally(kind).mistaken == 0 }
  }

  @ranking().first_where(kind => @tally(kind).mistaken > 0)
}
