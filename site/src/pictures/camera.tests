import ../game/rounds { GameNumber, Round, deal }
import ../shapes/crossings { silhouette }

test "in any game, a close-up fits the room that's left for it" (number: GameNumber, round: Round) {
  set_time_limit(120s)
  near = close_up(deal(number, round).cord().shape())
  expect near.size.x <= 785.0 and near.size.y <= 657.0
}

fn expect_whole_tangle_in_view(beads: [Point]) {
  near = close_up(beads)
  places = silhouette(beads).places
  (some(first), some(last)) = (places.first(), places.last()) else return
  for at, bead in beads {
    if not (first <= F64(at) <= last) { continue }
    inside = bead.minus(near.corner)
    expect 20.0 < inside.x < near.size.x - 20.0 and 20.0 < inside.y < near.size.y - 20.0
  }
}

test "a close-up has all of the cord from its first crossing to its last" {
  expect_whole_tangle_in_view(deal(each(1, 2, 3), each(5, 7, 9, 11)).cord().shape())
}

test "a close-up has all of any scribble's tangle, too" (spots: [(u8, u8); 12]) {
  expect_whole_tangle_in_view(spots.map(((x, y)) => point(F64(x), F64(y))))
}
