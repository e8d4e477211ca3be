import ./determinant { determinant }
import ./moves { Curl, Lap }

test "a history keeps the moves that a cord can make, and refuses the rest" {
  var history = History(:plain)
  curl = Curl { at: 0, is_over: true }
  expect not history.record(:remove_curl(curl))
  expect history.record(:add_curl(curl))
  expect history.moves == [:add_curl(curl)]
  expect history.diagram() == Diagram.parse("Aa")
  expect not history.is_knotted() and History(:tied(:overhand, false)).is_knotted()
}

test "moves never change a cord's determinant" (origin: Origin, picks: [(u8, u8, Bool, Bool); 6]) {
  var history = History(origin)
  expected = determinant(history.diagram().passes)
  for (one, other, is_over, is_curl) in picks {
    room = history.diagram().passes.size + 1
    (first, second) = (min(one % room, other % room), max(one % room, other % room) + 2)
    move: Move = if is_curl {
      :add_curl(Curl { at: first, is_over })
    } else {
      // Only a lap that stays within one strand is sure to lie flat on a table.
      :overlap(Lap { first: second - 2, second, is_first_over: is_over, is_same_way: false })
    }

    expect history.record(move)
    expect determinant(history.diagram().passes) == expected
  }
}
