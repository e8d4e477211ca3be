test "three right go up a level, and one wrong goes down, but never below 1" {
  var ladder = Ladder(1)
  steps: List<(Mark, Int, Int, Outcome)> = [
    (:wrong, 1, 0, :stayed),
    (:right, 1, 1, :stayed),
    (:right, 1, 2, :stayed),
    (:wrong, 1, 0, :stayed),
    (:right, 1, 1, :stayed),
    (:right, 1, 2, :stayed),
    (:aided, 1, 2, :uncounted),
    (:right, 2, 0, :rose),
    (:right, 2, 1, :stayed),
    (:wrong, 1, 0, :fell),
  ]
  for (mark, level, run, outcome) in steps {
    expect ladder.climb(mark) == outcome and ladder.level == level and ladder.run == run
  }
}

test "a kind is first mastered once, and stays so" {
  var ladder = Ladder(5), levels = Levels {}, firsts = List<Bool>()
  for mark in List.filled(6, Mark.right) + [Mark.wrong] {
    outcome = ladder.climb(mark)
    firsts.push(levels.note(:coil, ladder.level, outcome))
  }

  expect firsts == [false, false, true, false, false, false, false]
  expect levels.standing(:coil) == Standing { level: 4, is_mastered: true }
  expect levels.standing(:fold) == Standing { level: 1, is_mastered: false }
}
