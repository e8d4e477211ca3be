// What each round of a game is like, and the puzzle that it deals.
import random
import ../tangles/cord { Cord }
import ../tangles/loops { Loop }
import ../tangles/tangler { tangle }
import ../tangles/twins { Twins }

// A round for a pair shows both twins, and asks which is the knot.
pub data Plan { crossing_count: Int, disguise: Loop, seconds: Int, is_pair: Bool = false }

pub const plans: [Plan; 12] = [
  Plan { crossing_count: 4, disguise: :curl, seconds: 10 },
  Plan { crossing_count: 5, disguise: :fold, seconds: 8 },
  Plan { crossing_count: 6, disguise: :twist, seconds: 8 },
  Plan { crossing_count: 6, disguise: :coil, seconds: 8 },
  Plan { crossing_count: 7, disguise: :slip, seconds: 10 },
  Plan { crossing_count: 7, disguise: :curl, seconds: 12, is_pair: true },
  Plan { crossing_count: 8, disguise: :fold, seconds: 10 },
  Plan { crossing_count: 8, disguise: :twist, seconds: 12, is_pair: true },
  Plan { crossing_count: 10, disguise: :coil, seconds: 12 },
  Plan { crossing_count: 11, disguise: :fold, seconds: 15, is_pair: true },
  Plan { crossing_count: 12, disguise: :slip, seconds: 12 },
  Plan { crossing_count: 12, disguise: :coil, seconds: 15, is_pair: true },
]

pub const round_count = plans.size

pub type Round = Int where 0 <= it < round_count

// Links count rounds from 1.
pub fn round_name(round: Round) -> Text {
  claim round_named(result) == some(round)

  "{round + 1}"
}

pub fn round_named(text: Str) -> Round? {
  claim match text.to_int() {
    some(n) if 1 <= n <= 12 => result is some(round) and round + 1 == n
    else => result is none
  }

  number = try text.to_int()
  if 1 <= number <= round_count { number - 1 } else { none }
}

// Everyone who plays the game with this number gets the same cords.
pub type GameNumber = Int where 1 <= it <= 999_999

// `is_knotted` is about the cord that's shown first, which in most rounds is the only one.
pub data Puzzle { twins: Twins, is_knotted: Bool, is_pair: Bool }

pub fn Puzzle.cord(self) -> read Cord {
  // The answer that's marked right is the one that the cord's recorded moves guarantee.
  claim @is_knotted == (result.history.origin != :plain)

  @twins.cord(@is_knotted)
}

pub fn Puzzle.twin(self) -> read Cord { @twins.cord(not @is_knotted) }

pub fn deal(number: GameNumber, round: Round) -> Puzzle {
  // A round has the same number of crossings, whichever its answer is.
  claim result.cord().diagram().crossing_count() == plans[round].crossing_count
  claim result.twins.disguise == plans[round].disguise and result.is_pair == plans[round].is_pair

  // The coin alone decides the answer. That the tangle doesn't follow the coin is only tested.
  claim result.is_knotted == coin(number, round)
  claim identical(result.twins, twins_for(number, round))

  Puzzle {
    twins: twins_for(number, round),
    is_knotted: coin(number, round),
    is_pair: plans[round].is_pair,
  }
}

// Whether a round's first cord is the knot. It's quick enough to test for every game that there is.
fn coin(number: GameNumber, round: Round) -> Bool {
  var rng = random.stream(number, round)
  rng.chance(0.5)
}

fn twins_for(number: GameNumber, round: Round) -> Twins {
  plan = plans[round]
  var rng = random.stream(number, round)

  // The first draw is the coin's. The tangler never sees it, so it can't hint at the answer.
  _ = rng.chance(0.5)
  loop {
    seed = rng.below(1 << 40)
    if tangle(plan.crossing_count, plan.disguise, seed) is some(twins) { return twins }
  }
}
