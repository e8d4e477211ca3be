import ../knots/determinant { determinant }
import ../shapes/crossings { crossings }

test "each level deals its number of crossings, and only the last deals pairs" {
  set_time_limit(120s)
  (level, counts) = each<(Level, List<Int>)>(
    (1, [4, 5, 5, 6, 7]),
    (2, [5, 6, 6, 7, 8]),
    (3, [6, 7, 8, 9, 9]),
    (4, [7, 8, 10, 10, 11]),
    (5, [8, 8, 12, 12, 12]),
  )
  for n, kind in [Loop.curl, Loop.twist, Loop.fold, Loop.coil, Loop.slip] {
    coin = (n + level) % 2 == 0
    puzzle = deal_drill(kind, level, 1, coin)
    expect crossings(puzzle.cord().shape()).size == counts[n]
    expect puzzle.twins.disguise == kind and puzzle.is_pair == (level == 5)
    expect (determinant(puzzle.cord().diagram().passes) != 1) == coin
  }
}
