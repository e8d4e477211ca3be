import ../knots/moves { Curl, Lap }

test "a loop is counted as the kind whose moves made it" {
  curl = Curl { at: 0, is_over: true }
  lap = Lap { first: 0, second: 2, is_first_over: true, is_same_way: false }
  (moves, kinds) = each<(List<Move>, List<Loop>)>(
    ([], []),
    ([:add_curl(curl)], [:curl, :twist]),
    ([:add_curl(curl), :add_curl(curl)], []),
    ([:overlap(lap)], [:fold]),
    ([:overlap(lap), :overlap(lap)], [:fold, :slip]),
    ([:add_curl(curl), :overlap(lap)], [:coil]),
    ([:add_curl(curl), :remove_curl(curl)], []),
    ([:overlap(lap), :separate(lap)], []),
  )
  expect Loop.all.filter(kind => is_made_by(kind, moves)) == kinds
}

test "a loop that's two crossings deep can only be counted as the kind that it looks like" {
  (code, kinds) = each<(Text, List<Loop>)>(
    ("", Loop.all),
    ("AaBb", Loop.all),      // Two curls, side by side.
    ("AbCaBc", Loop.all),    // An overhand knot.
    ("ABCDcbda", Loop.all),  // A loop that stays on top of two strands.
    ("AbBa", [:twist]),
    ("ABba", [:fold]),
    ("AbcDdaBC", [:slip]),
    ("AbcdeFfaBEDC", [:slip]),  // It goes under two strands, and over a third.
  )
  diagram = Diagram.parse(code) else panic("{code} isn't a diagram")
  expect Loop.all.filter(kind => shows_no_other_kind(diagram, kind)) == kinds
}
