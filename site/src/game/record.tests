import ./rounds { deal }

test "only a free cord that was judged is counted" {
  dealt = deal(1, 0)
  calls: List<Call> = [:knot, :no_knot, :too_slow]
  (is_knotted, is_pair, expected) = each<(Bool, Bool, List<Bool?>)>(
    (false, false, [some(true), some(false), none]),
    (true, false, [none, none, none]),
    (false, true, [some(true), some(false), none]),
    (true, true, [some(false), some(true), none]),
  )
  expect calls.map(call => judgment(Puzzle { ..dealt, is_knotted, is_pair }, call)) == expected
}

test "loops are ranked by how often they fool, and not by how many times" {
  var record = Record {}
  expect record.weakness() is none
  for was_fooled in [true, true, false, false, false] { record.count(:fold, was_fooled) }
  for was_fooled in [true, false] { record.count(:slip, was_fooled) }
  record.count(:coil, false)
  expect record.ranking() == [:slip, :fold, :coil, :curl, :twist]
  expect record.weakness() == some(Loop.slip)
  expect record.tally(:fold) == Tally { seen: 5, mistaken: 2 }
}
