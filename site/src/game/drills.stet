// The cords that practice deals, for each kind of loop and each level.
import random
import ../tangles/lifts { can_be_lifted }
import ../tangles/loops { Loop }
import ../tangles/tangler { tangle }
import ../tangles/twins { Twins }
import ./levels { Level, top_level }
import ./rounds { Puzzle }

table crossings_by_level(kind: Loop) -> [Int; 5] {
  :curl  => [4, 5, 6, 7, 8]
  :twist => [5, 6, 7, 8, 8]
  :fold  => [5, 6, 8, 10, 12]
  :coil  => [6, 7, 9, 10, 12]
  :slip  => [7, 8, 9, 11, 12]
}

pub fn is_drill_for(puzzle: Puzzle, kind: Loop, level: Level) -> Bool {
  puzzle.twins.disguise == kind
    and puzzle.twins.crossing_count() == crossings_by_level(kind)[level - 1]
    and puzzle.is_pair == (level == top_level)
    and can_be_lifted(puzzle.twins)
}

pub fn deal_drill(kind: Loop, level: Level, seed: Int, coin: Bool) -> Puzzle {
  claim is_drill_for(result, kind, level)

  // The coin alone decides the answer, and the tangle doesn't depend on it.
  claim result.is_knotted == coin and identical(result.twins, twins_for(kind, level, seed))

  Puzzle { twins: twins_for(kind, level, seed), is_knotted: coin, is_pair: level == top_level }
}

fn twins_for(kind: Loop, level: Level, seed: Int) -> Twins {
  var rng = random.new(seed)
  loop {
    found = tangle(crossings_by_level(kind)[level - 1], kind, rng.below(1 << 40))
    if found is some(twins) and can_be_lifted(twins) { return twins }
  }
}
