// Reads a drawing back as a player would, from nothing but its lines.
import ../knots/determinant { determinant }
import ../knots/diagram { Pass }
import ../shapes/crossings { crossings, silhouette }
import ../shapes/curve { place }
import ../shapes/point { Point, point }

// These are the tests' own, so that they don't shrink if the drawing's do.
pub const cord_width = 12.0
pub const least_gap = 6.0
const sine_of_40_degrees = 0.6428

pub fn dots_of(points: Str) -> List<Point> {
  points.words().list().map(word => {
    (x, some(y)) = word.cut(',') else panic("{word} isn't a point")
    point(x.to_float() else panic("bad x"), y.to_float() else panic("bad y"))
  })
}

// A strand is on top where a bridge runs along it, for far enough to leave a gap on both sides.
pub fn passes_drawn(whole: Str, bridges: [Text]) -> List<Pass> {
  dots = dots_of(whole)
  spans = bridges.map(bridge => dots_of(bridge))
  seen = silhouette(dots)
  List.filled_by(seen.places.size, at => {
    link = seen.places[at].floor().to_int_clamped()
    spot = place(dots, seen.places[at])
    is_over = spans.any(span => {
      span.has(dots[link]) and span.has(dots[link + 1]) and clears(span, spot)
    })

    Pass { partner: seen.outline[at], is_over }
  })
}

fn clears(span: [Point], spot: Point) -> Bool {
  min(span[0].distance(spot), span[span.size - 1].distance(spot)) >= cord_width / 2.0 + least_gap
}

// Also expects each crossing to have just one strand on top, and room for its gap.
pub fn looks_knotted(whole: Str, bridges: [Text]) -> Bool {
  passes = passes_drawn(whole, bridges)
  expect passes.all(pass => pass.is_over != passes[pass.partner].is_over)
  found = crossings(dots_of(whole))
  for n, one in found {
    expect one.sine >= sine_of_40_degrees
    expect found[..n].all(other => one.spot.distance(other.spot) >= 4.0 * cord_width)
  }

  determinant(passes) != 1
}
