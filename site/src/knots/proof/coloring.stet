// Fox's colorings, which tell a knot from a plain cord. Nothing in this folder ever runs.
//
// Give each stretch of cord between two passes a number, called its color. A strand keeps its color
// as it goes over. As it goes under, its color is reflected in the color of the strand above. A
// knot can be colored with more than one color, and the other files show that each move keeps it
// so.
import ../diagram { Diagram }

// Colors go round a circle, whose size has a factor in common with every known knot's determinant.
pub const color_count = 105

pub spec fn reflected(color: Int, above: Int) -> Int { (2 * above - color).floor_mod(color_count) }

pub spec fn past(color: Int, above: Int, is_over: Bool) -> Int {
  if is_over { color } else { reflected(color, above) }
}

// `colors[at]` is the color on the way into pass `at`.
pub spec fn fits_at(diagram: Diagram, colors: [Int], at: Int) -> Bool {
  pass = diagram.passes[at]
  colors[at + 1] == past(colors[at], colors[pass.partner], pass.is_over)
}

pub spec fn is_coloring(diagram: Diagram, colors: [Int]) -> Bool {
  colors.size == diagram.passes.size + 1
    and (every color in colors { 0 <= color < color_count })
    and every at in 0..diagram.passes.size { fits_at(diagram, colors, at) }
}

pub spec fn is_one_color(colors: [Int]) -> Bool {
  every color in colors { color == colors[0] }
}

pub spec fn shows_knot(diagram: Diagram, colors: [Int]) -> Bool {
  is_coloring(diagram, colors) and not is_one_color(colors)
}

// Cuts the stretch `at` in three, and gives its middle this color.
pub spec fn with_stretch(colors: [Int], at: Int, color: Int) -> [Int] {
  range_list(0, colors.size + 2).map(n => {
    if n <= at { colors[n] } else if n == at + 1 { color } else { colors[n - 2] }
  })
}

pub spec fn without_stretch(colors: [Int], at: Int) -> [Int] {
  range_list(0, colors.size - 2).map(n => if n <= at { colors[n] } else { colors[n + 2] })
}
