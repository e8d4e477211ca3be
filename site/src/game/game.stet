// The course of one game, and its scoring.
import ./rounds { GameNumber, Puzzle, round_count }

// What the player says of the first cord. To pick the second of a pair is to say `no_knot`.
pub type Call = knot | no_knot | too_slow

pub type Phase = dealing | asking | revealing | over

pub data Answer { call: Call, points: Int }

const points_for_right = 100
const points_per_second = 10

pub fn is_right(puzzle: Puzzle, call: Call) -> Bool {
  claim result
    == (call == :knot and puzzle.is_knotted or call == :no_knot and not puzzle.is_knotted)

  call == if puzzle.is_knotted { Call.knot } else { Call.no_knot }
}

// Whether the player took a cord that falls free for a knot. Of a pair, one always falls free.
pub fn is_fooled(puzzle: Puzzle, call: Call) -> Bool {
  match call {
    :knot => not puzzle.is_knotted
    :no_knot => puzzle.is_pair and puzzle.is_knotted
    :too_slow => false
  }
}

// Puzzles are dealt ahead of the player, so there may be more of them than have been seen.
pub type Game {
  pub readonly number: GameNumber,
  pub readonly is_timed: Bool,
  pub readonly is_replay: Bool,
  pub readonly puzzles: List<Frozen<Puzzle>>,
  pub readonly answers: List<Answer>,
  pub readonly round: Int,
}
  claim 0 <= @round <= @answers.size <= @round + 1
  claim @answers.size <= @puzzles.size <= round_count
  // Points are scored for every right answer, and for nothing else.
  claim every n, answer in @answers {
    if is_right(@puzzles[n].value, answer.call) { answer.points >= 100 } else { answer.points == 0 }
  }

pub fn Game.new(number: GameNumber, is_timed: Bool, is_replay: Bool) -> Game {
  Game { number, is_timed, is_replay, puzzles: [], answers: [], round: 0 }
}

pub fn Game.phase(self) -> Phase {
  if @round == round_count { return :over }
  if @round < @answers.size { return :revealing }
  if @round < @puzzles.size { :asking } else { :dealing }
}

pub fn Game.add_puzzle(edit self, take puzzle: Puzzle) {
  require @puzzles.size < round_count
  claim identical(self, Game { ..old self, puzzles: @puzzles })
  claim identical(@puzzles, old @puzzles + [Frozen.of(old puzzle)])

  @puzzles.push(Frozen.of(puzzle))
}

// Returns false if no question is open. So a round is answered only once.
pub fn Game.answer(edit self, call: Call, seconds_left: u8) -> Bool {
  claim result == (old @phase() == :asking)
  claim if result {
    @phase() == :revealing and @answers[@round].call == call and @answers[..@round] == old @answers
  } else {
    identical(self, old self)
  }

  claim identical(self, Game { ..old self, answers: @answers })

  // A right answer scores 100, and 10 for each whole second left if there's a clock.
  claim if result and is_right(@puzzles[@round].value, call) {
    @answers[@round].points == 100 + if @is_timed { 10 * seconds_left } else { 0 }
  }

  if @phase() != :asking { return false }
  bonus = if @is_timed { Int(seconds_left) * points_per_second } else { 0 }
  points = if is_right(@puzzles[@round].value, call) { points_for_right + bonus } else { 0 }
  @answers.push(Answer { call, points })
  true
}

// A round can't be skipped.
pub fn Game.advance(edit self) {
  claim @round == old @round + if old @phase() == :revealing { 1 } else { 0 }
  claim identical(self, Game { ..old self, round: @round })

  if @phase() == :revealing { @round += 1 }
}

// These count the first `rounds` rounds, so that the page can hold one back until it's revealed.
pub fn Game.score(self, rounds: Int) -> Int { @answers[..rounds].sum(answer => answer.points) }

pub fn Game.right_count(self, rounds: Int) -> Int {
  claim result == range_list(0, rounds).count(n => is_right(@puzzles[n].value, @answers[n].call))

  @answers[..rounds].count(answer => answer.points > 0)
}
