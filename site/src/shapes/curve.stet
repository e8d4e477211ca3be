// A cord's shape is a string of beads. A place along it is a number such as 3.5, which is halfway
// from the fourth bead to the fifth.
import ./point { Point }

// The usual distance from one bead to the next.
pub const spacing = 20.0

pub fn place(beads: [Point], along: F64) -> Point {
  link = along.floor().to_int_clamped(0, beads.size - 2)
  beads[link].toward(beads[link + 1], along - F64(link))
}

pub fn length(beads: [Point]) -> F64 {
  var total = 0.0
  for at in 1..beads.size { total += beads[at - 1].distance(beads[at]) }
  total
}

// Spreads `count` beads evenly along the same line, with the same two ends.
pub fn restrung(beads: [Point], count: Int) -> List<Point> {
  step = length(beads) / F64(count - 1)
  var spread: List<Point> = [beads[0]]
  var ahead = step
  for at in 1..beads.size {
    link = beads[at - 1].distance(beads[at])
    while ahead < link and spread.size < count - 1 {
      spread.push(beads[at - 1].toward(beads[at], ahead / link))
      ahead += step
    }

    ahead -= link
  }

  spread.push(beads[beads.size - 1])
  spread
}

// Strings beads at the usual spacing along a smooth curve through the guides.
pub fn through(guides: [Point]) -> List<Point> {
  var fine = guides.list()
  for _ in 0..3 { fine = subdivided(fine) }
  evened(fine)
}

pub fn evened(beads: [Point]) -> List<Point> {
  restrung(beads, (length(beads) / spacing).round().to_int_clamped(1, 10_000) + 1)
}

// Puts `middle` in place of the beads from `start` to `end`, both included.
pub fn spliced(beads: [Point], start: Int, end: Int, middle: [Point]) -> List<Point> {
  beads[..start].list() + middle.list() + beads[end + 1..].list()
}

// Puts a new point between each two, and bulges it as a curve through them would.
fn subdivided(points: [Point]) -> List<Point> {
  var finer: List<Point> = [points[0]]
  for at in 1..points.size {
    turn = heading(points, at - 1).minus(heading(points, at))
    bulge = turn.times(points[at - 1].distance(points[at]) / 8.0)
    finer.push(points[at - 1].toward(points[at], 0.5).plus(bulge))
    finer.push(points[at])
  }

  finer
}

// The way that the cord is going at a bead.
pub fn heading(beads: [Point], at: Int) -> Point {
  link_before = max(at, 1)
  link_after = min(at + 1, beads.size - 1)
  before = beads[link_before].minus(beads[link_before - 1]).unit()
  after = beads[link_after].minus(beads[link_after - 1]).unit()
  before.plus(after).unit()
}

// The shape that's `share` of the way from one to another, with each bead going in a straight line.
pub fn between(from: [Point], to: [Point], share: F64) -> List<Point> {
  require from.size == to.size

  List.filled_by(from.size, at => from[at].toward(to[at], share))
}
