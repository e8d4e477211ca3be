import ./determinant { determinant }

test "each known knot has the determinant that the knot tables give it" {
  is_mirrored = each(false, true)
  found = Knot.all.map(knot => determinant(Origin.tied(knot, is_mirrored).diagram().passes))
  expect found == [3, 5, 7]
  expect determinant(Origin.plain.diagram().passes) == 1
}
