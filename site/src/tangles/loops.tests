import ../knots/moves { Curl, Lap }

test "a loop is counted as the kind whose moves made it" {
  curl = Curl { at: 0, is_over: true }
  lap = Lap { first: 0, second: 2, is_first_over: true, is_same_way: false }
  (moves, kinds) = each<(List<Move>, List<Loop>)>(
    ([], []),
    ([:twist(curl)], [:curl, :twist]),
    ([:twist(curl), :twist(curl)], []),
    ([:overlap(lap)], [:fold]),
    ([:overlap(lap), :overlap(lap)], [:fold, :slip]),
    ([:twist(curl), :overlap(lap)], [:coil]),
    ([:twist(curl), :untwist(curl)], []),
    ([:overlap(lap), :separate(lap)], []),
  )
  expect Loop.all.filter(kind => is_made_by(kind, moves)) == kinds
}
