import ./point { point }

test "restringing spreads the beads evenly, round corners too" {
  corner = [point(0.0, 0.0), point(30.0, 0.0), point(30.0, 10.0)]
  expect length(corner) == 40.0
  expect restrung(corner, 3) == [point(0.0, 0.0), point(20.0, 0.0), point(30.0, 10.0)]
  expect place(corner, 1.5) == point(30.0, 5.0)
}

test "a curve goes through its guides, with its beads at the usual spacing" {
  guides = [point(0.0, 0.0), point(200.0, 150.0), point(400.0, 0.0), point(300.0, -100.0)]
  beads = through(guides)
  for guide in guides {
    expect beads.any(bead => bead.distance(guide) <= spacing / 2.0)
  }

  for at in 1..beads.size {
    expect beads[at - 1].distance(beads[at]).is_near(spacing, 1.5)
  }
}
