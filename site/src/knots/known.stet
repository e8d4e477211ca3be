// The knots that a tangle can hide. Each is one that sailors and climbers tie.
import ./diagram { Diagram }

pub table Knot | title: Str            | code: Str {
  overhand     | "an overhand knot"    | "AbCaBc"
  figure_eight | "a figure-eight knot" | "AbCdBaDc"
  figure_nine  | "a figure-nine knot"  | "AbCdEcBaDe"
}

pub fn Knot.crossing_count(self) -> Int { @code.size / 2 }

// The cord that a tangle is made from. A mirrored knot is the same knot, tied the other way round.
pub type Origin = plain | tied(knot: Knot, is_mirrored: Bool)

const diagrams: List<Diagram> =
  Knot.all.map(knot => Diagram.parse(knot.code) else panic("bad code"))

pub fn Origin.diagram(self) -> Diagram {
  match self {
    :plain => Diagram.plain()
    :tied(knot, false) => diagrams[Int(knot)]
    :tied(knot, true) => diagrams[Int(knot)].mirrored()
  }
}
