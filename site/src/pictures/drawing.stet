// Turns one scene of a cord into the lines that are drawn.
import ../shapes/crossings { silhouette }
import ../shapes/point { Point }
import ./scene { Scene }

const dots_per_bead = 3

// A bridge never runs on for more than this many beads each side of its crossing.
const longest_reach = 5.0

// Each Text is the `points` of a polyline. The whole cord is drawn first. Then the strand that's on
// top at each crossing is drawn again as a bridge, whose dark edges cut a gap in the one below.
pub data Drawing { whole: Text, bridges: List<Text>, held: Text? }

pub fn drawing(scene: Scene) -> Drawing {
  dots = smoothed(scene.beads).map(dot => "{dot.x.to_fixed(1)},{dot.y.to_fixed(1)}")
  places = silhouette(scene.beads).places
  var bridges = List<Text>()
  for at, pass in scene.diagram.passes {
    if not pass.is_over { continue }
    start = halfway(places[at], if at > 0 { places[at - 1] } else { F64.min_value() })
    end = halfway(places[at], places.get(at + 1) else F64.max_value())
    bridges.push(stretch(dots, start, end))
  }

  held = scene.held.map(grip => stretch(dots, F64(grip.start), F64(grip.end)))
  Drawing { whole: dots.join(" "), bridges, held }
}

// A bridge stops halfway to the next pass, so that it can't cover another crossing.
fn halfway(place: F64, next: F64) -> F64 {
  place + ((next - place) / 2.0).clamp(-longest_reach, longest_reach)
}

fn stretch(dots: [Text], start: F64, end: F64) -> Text {
  dots[dot_at(start, dots.size)..=dot_at(end, dots.size)].join(" ")
}

fn dot_at(place: F64, dot_count: Int) -> Int {
  (place * F64(dots_per_bead)).round().to_int_clamped(0, dot_count - 1)
}

// Rounds off each bead's corner with a parabola, from the middle of one link to that of the next.
pub fn smoothed(beads: [Point]) -> List<Point> {
  List.filled_by((beads.size - 1) * dots_per_bead + 1, dot => {
    at = (dot + dots_per_bead / 2) / dots_per_bead
    offset = F64(dot) / F64(dots_per_bead) - F64(at)
    if at == 0 { return beads[0].toward(beads[1], offset) }
    if at == beads.size - 1 { return beads[at].toward(beads[at - 1], -offset) }
    share = offset + 0.5
    before = beads[at - 1].toward(beads[at], 0.5 + share / 2.0)
    before.toward(beads[at].toward(beads[at + 1], share / 2.0), share)
  })
}
