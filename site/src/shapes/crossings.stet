// Finds where a shape crosses itself.
import ./point { Point }

// `first` and `second` are the crossing's two places along the cord. `sine` is that of the angle
// between the strands, so it's 1 where they cross squarely.
pub data Crossing { spot: Point, first: F64, second: F64, sine: F64 }

// Links are looked at in runs of this many, so that runs that are far apart can be skipped.
const run_size = 8

data Run { start: Int, end: Int, left: F64, right: F64, top: F64, bottom: F64 }

pub fn crossings(beads: [Point]) -> List<Crossing> {
  runs = List.filled_by((beads.size - 1).ceil_div(run_size), n => run(beads, n * run_size))
  var found = List<Crossing>()
  for n, one in runs {
    for other in runs[n..] {
      if one.right < other.left or other.right < one.left { continue }
      if one.bottom < other.top or other.bottom < one.top { continue }
      for first in one.start..one.end {
        for second in max(other.start, first + 2)..other.end {
          if crossing(beads, first, second) is some(met) { found.push(met) }
        }
      }
    }
  }

  found
}

fn run(beads: [Point], start: Int) -> Run {
  end = min(start + run_size, beads.size - 1)
  var left = beads[start].x, right = left, top = beads[start].y, bottom = top
  for bead in beads[start..=end] {
    (left, right) = (min(left, bead.x), max(right, bead.x))
    (top, bottom) = (min(top, bead.y), max(bottom, bead.y))
  }

  Run { start, end, left, right, top, bottom }
}

// A bead that's exactly on another link counts as being to one side of it, so a crossing at a bead
// is found once, and not twice or never.
fn crossing(beads: [Point], first: Int, second: Int) -> Crossing? {
  (a, b, c, d) = (beads[first], beads[first + 1], beads[second], beads[second + 1])
  (c_side, d_side) = (side(a, b, c), side(a, b, d))
  if (c_side > 0.0) == (d_side > 0.0) { return none }
  (a_side, b_side) = (side(c, d, a), side(c, d, b))
  if (a_side > 0.0) == (b_side > 0.0) { return none }

  share = a_side / (a_side - b_side)
  Crossing {
    spot: a.toward(b, share),
    first: F64(first) + share,
    second: F64(second) + c_side / (c_side - d_side),
    sine: (a_side - b_side).abs() / (a.distance(b) * c.distance(d)),
  }
}

// Positive on one side of the line from `from` to `to`, and negative on the other.
fn side(from: Point, to: Point, bead: Point) -> F64 {
  (to.x - from.x) * (bead.y - from.y) - (to.y - from.y) * (bead.x - from.x)
}

// A shape's passes, in order. `outline` is as a diagram's, and `places` says where each pass is.
pub data Silhouette { outline: List<Int>, places: List<F64> }

pub fn silhouette(beads: [Point]) -> Silhouette {
  // Crossing n has the ends 2n and 2n + 1.
  ends = crossings(beads).flat_map(met => [met.first, met.second])
  order = ends.sorted_indexes((one, other) => one < other)
  var positions = List.filled(ends.size, 0)
  for position, end in order { positions[end] = position }
  Silhouette { outline: order.map(end => positions[end ^ 1]), places: order.map(end => ends[end]) }
}
