import ./point { point }

test "a curl has one crossing" {
  curl = [
    point(0.0, 0.0), point(40.0, 0.0), point(40.0, 30.0), point(10.0, 30.0), point(10.0, -10.0),
  ]
  expect crossings(curl)
    == [Crossing { spot: point(10.0, 0.0), first: 0.25, second: 3.75, sine: 1.0 }]
  expect silhouette(curl) == Silhouette { outline: [1, 0], places: [0.25, 3.75] }
}

test "a crossing that's exactly at a bead of both strands is found once" {
  corners = [(-1.0, 0.0), (0.0, 0.0), (1.0, 0.0), (0.0, 1.0), (0.0, 0.0), (0.0, -1.0)]
  expect crossings(corners.map(((x, y)) => point(x, y))).size == 1
}

test "skipping distant runs loses no crossing" (spots: [(u8, u8); 30]) {
  beads = spots.map(((x, y)) => point(F64(x), F64(y)))
  var expected = 0
  for first in 0..beads.size - 1 {
    for second in first + 2..beads.size - 1 {
      if crossing(beads, first, second) is not none { expected += 1 }
    }
  }

  expect crossings(beads).size == expected
}
