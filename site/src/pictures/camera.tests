import ../game/rounds { deal }
import ../shapes/crossings { crossings, silhouette }

test "a close-up is narrower than the table, and has room round every crossing" {
  puzzle = deal(each(1, 2, 3), each(5, 7, 9, 11))
  near = close_up(puzzle.cord().shape())
  expect near.size.x < 800.0
  for met in crossings(puzzle.cord().shape()) {
    inside = met.spot.minus(near.corner)
    expect 20.0 < inside.x < near.size.x - 20.0 and 20.0 < inside.y < near.size.y - 20.0
  }
}

test "a close-up has all of the cord from its first crossing to its last" {
  beads = deal(each(1, 2, 3), each(5, 7, 9, 11)).cord().shape().list()
  near = close_up(beads)
  places = silhouette(beads).places
  for at, bead in beads {
    if not (places[0] <= F64(at) <= places[places.size - 1]) { continue }
    inside = bead.minus(near.corner)
    expect 20.0 < inside.x < near.size.x - 20.0 and 20.0 < inside.y < near.size.y - 20.0
  }
}
