test "a code pairs each capital with its small letter" {
  overhand = Diagram.parse("AbCaBc") else panic("it's a diagram")
  expect overhand.outline() == [3, 4, 5, 0, 1, 2]
  expect overhand.passes.map(pass => pass.is_over) == [true, false, true, false, true, false]
  expect overhand.crossing_count() == 3
  expect Diagram.parse("") == Diagram.plain()
}

test "a crossing needs just two strands, with one on top" {
  expect Diagram.parse(each("A", "AA", "AaA", "AaAa")) is none
}
