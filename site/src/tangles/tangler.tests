import ../knots/determinant { determinant }
import ../shapes/crossings { silhouette }
import ../shapes/readable { left_end, right_end }

fn sample(seed: Int) -> Twins {
  (count, kind) =
    each((6, Loop.curl), (7, Loop.twist), (11, Loop.fold), (12, Loop.coil), (12, Loop.slip))
  tangle(count, kind, seed) else panic("no tangle was found")
}

test "the determinant agrees with each twin's answer, after every move" {
  twins = sample(each(0..6))
  knot = determinant(twins.knotted.history.origin.diagram().passes)
  expect knot > 1
  expect twins.knotted.history.stages.all(stage => determinant(stage.passes) == knot)
  expect twins.free.history.stages.all(stage => determinant(stage.passes) == 1)
}

test "every frame is a picture of the recorded moves, with no loop round an end" {
  twins = sample(each(0..3))
  for cord in [twins.knotted, twins.free] {
    for frame in 0..=cord.last_frame() {
      still = cord.still(frame)
      expect silhouette(still.beads).outline == still.diagram.outline()
      expect still.beads.all(bead => left_end - 0.001 <= bead.x <= right_end + 0.001)
    }
  }
}

test "the last frame is exactly the tangle that was checked" {
  twins = sample(each(0..3))
  for cord in [twins.knotted, twins.free] {
    still = cord.still(cord.last_frame())
    expect still.beads == cord.shape() and still.diagram == cord.diagram()
  }
}

test "each motion starts where the last one ended" {
  twins = sample(each(0..3))
  for motions in [twins.knotted.motions, twins.free.motions] {
    for n in 1..motions.size {
      fine = restrung(motions[n - 1].to, 2000)
      expect motions[n].from.all(bead => fine.any(other => bead.distance(other) < 2.0))
    }
  }
}

test "undone, the free twin is straight and the knotted one is a small knot" {
  twins = sample(7)
  expect twins.free.still(0).beads.all(bead => bead.y == center.y)
  knot = crossings(twins.knotted.still(0).beads)
  expect knot.size >= 3 and knot.all(met => met.spot.distance(center) < 70.0)
}

test "twins differ at just one crossing" {
  twins = sample(each(0..3))
  (knotted, free) = (twins.knotted.diagram().passes, twins.free.diagram().passes)
  differences = List.filled_by(free.size, at => at).filter(at => knotted[at] != free[at])
  expect differences == [twins.switched, free[twins.switched].partner]
}

test "twins are refused if they're the wrong way round, or from two tangles" {
  (one, other) = (sample(1), tangle(5, :fold, 2) else panic("no tangle was found"))
  expect Twins.of(one.knotted, one.free, one.disguise) == one
  expect Twins.of(one.free, one.knotted, one.disguise) is none
  expect Twins.of(one.knotted, other.free, one.disguise) is none
}

test "a seed always gives the same tangle, and an impossible order gives none" {
  expect tangle(8, :coil, 5) == tangle(8, :coil, 5)
  expect tangle(8, :coil, 5) != tangle(8, :coil, 6)
  expect tangle(2, :curl, 0) is none
}

test "the marked spot is the crossing that differs, until the twins part ways" {
  twins = sample(3)
  spot = twins.switched_spot(0) else panic("they start alike")
  along = silhouette(twins.free.shape()).places[twins.switched]
  met = crossings(twins.free.shape()).first_where(met => met.first == along)
    else panic("it's there")
  expect spot.distance(met.spot) < 0.01
  for undone in 0..twins.knotted.last_frame() by 7 { _ = twins.switched_spot(undone) }
  expect twins.switched_spot(twins.knotted.last_frame()) is none
}

// Whether the last loop is on top, at each crossing that it made with the rest of the cord.
fn levels_of_last_loop(cord: Cord) -> List<Bool> {
  motion = cord.motions[cord.motions.size - 1]
  places = silhouette(cord.shape()).places
  is_held = places.map(along => F64(motion.grip.start) <= along <= F64(motion.grip.end))
  var levels = List<Bool>()
  for at, pass in cord.diagram().passes {
    if is_held[at] and not is_held[pass.partner] { levels.push(pass.is_over) }
  }

  levels
}

test "a slip loop goes both over and under, and a fold or a coil keeps to one level" {
  (count, kind) = each((7, Loop.slip), (5, Loop.fold), (6, Loop.coil))
  twins = tangle(count, kind, each(0..20)) else panic("no tangle was found")
  levels = levels_of_last_loop(twins.free)
  expect (levels.has(true) and levels.has(false)) == (kind == :slip)
}

// Whether the cord goes through two crossings, and then straight back through them both.
fn has_curl_on_curl(cord: Cord) -> Bool {
  outline = cord.diagram().outline()
  for at in 3..outline.size {
    if outline[at] == at - 3 and outline[at - 1] == at - 2 { return true }
  }

  false
}

test "curls don't pile up into a twist" {
  twins = tangle(7, :curl, each(0..10)) else panic("no tangle was found")
  expect not has_curl_on_curl(twins.knotted)
}
