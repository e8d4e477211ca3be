// How each known knot lies on the table, when it's loose and when it's pulled tight.
import ../knots/known { Knot }
import ../shapes/curve { through }
import ../shapes/point { Point, point }
import ../shapes/readable { left_end, right_end, table_height }

pub const center = point((left_end + right_end) / 2.0, table_height / 2.0)

// Every loop of a loose knot is within this distance of the center, from side to side.
const knot_reach = 215.0

const overhand_guides: List<(F64, F64)> = [
  (-245, 5), (-150, 30), (-48, -38), (45, 42), (140, -28), (152, -112), (5, -178), (-150, -108),
  (-138, -25), (-45, 44), (50, -40), (150, 28), (245, 5),
]

const figure_eight_guides: List<(F64, F64)> = [
  (-260, 5), (-150, -5), (-60, -78), (50, -128), (160, -88), (192, 10), (140, 88), (60, 72), (0, 3),
  (-62, -70), (-140, -85), (-190, -8), (-158, 88), (-50, 125), (62, 78), (150, 8), (260, -5),
]

const figure_nine_guides: List<(F64, F64)> = [
  (-265, 5), (-190, 20), (-100, -38), (-15, 38), (70, -45), (145, -62), (198, 0), (145, 62),
  (68, 45), (-15, -40), (-100, 40), (-180, -35), (-160, -115), (-20, -145), (100, -112),
  (130, -10), (140, 90), (205, 95), (275, 15),
]

// `squeeze` is how much of its loose width and height a knot keeps when it's tight.
table pose(knot: Knot) -> ([(F64, F64)], Point) {
  :overhand     => (overhand_guides, point(0.29, 0.26))
  :figure_eight => (figure_eight_guides, point(0.3, 0.29))
  :figure_nine  => (figure_nine_guides, point(0.35, 0.29))
}

pub fn loose(knot: Knot, is_upside_down: Bool) -> List<Point> {
  upward = if is_upside_down { -1.0 } else { 1.0 }
  middle = pose(knot).0.map(((x, y)) => center.plus(point(x, y * upward)))
  start = [point(left_end, center.y), point(left_end + 45.0, center.y)]
  end = [point(right_end - 45.0, center.y), point(right_end, center.y)]
  through(start.list() + middle + end.list())
}

// Shrinks the knot, and stretches the cord on each side of it to make up the distance.
pub fn tightened(knot: Knot, beads: [Point]) -> List<Point> {
  squeeze = pose(knot).1
  half_span = right_end - center.x
  stretch = (half_span - knot_reach * squeeze.x) / (half_span - knot_reach)
  beads.map(bead => {
    offset = bead.minus(center)
    inside = offset.x.clamp(-knot_reach, knot_reach)
    center.plus(point(inside * squeeze.x + (offset.x - inside) * stretch, offset.y * squeeze.y))
  })
}

pub fn straight(bead_count: Int) -> List<Point> {
  (start, end) = (point(left_end, center.y), point(right_end, center.y))
  List.filled_by(bead_count, at => start.toward(end, F64(at) / F64(bead_count - 1)))
}
