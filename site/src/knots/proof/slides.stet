// A slide changes only the colors of its triangle's three sides.
import ../diagram { Diagram }
import ../moves { Triangle, apply, can_slide }
import ./coloring { color_count, fits_at, is_coloring, is_one_color, reflected, shows_knot }

pub spec fn slid(diagram: Diagram, triangle: Triangle, colors: [Int]) -> [Int] {
  range_list(0, colors.size).map(n => {
    if is_side(triangle, n - 1) { slid_side(diagram, triangle, colors, n - 1) } else { colors[n] }
  })
}

spec fn slid_side(diagram: Diagram, triangle: Triangle, colors: [Int], side: Int) -> Int {
  (one, next) = (diagram.passes[side], diagram.passes[side + 1])
  if one.is_over { return colors[side + 2] }
  if next.is_over { return colors[side] }

  // The bottom strand is worked out from the end at which it now goes under the top one.
  top = top_side(diagram, triangle)
  reflected(
    if top <= one.partner <= top + 1 { colors[side + 2] } else { colors[side] },
    colors[top],
  )
}

spec fn top_side(diagram: Diagram, triangle: Triangle) -> Int {
  (first, second) = (triangle.first, triangle.second)
  if diagram.passes[first].is_over and diagram.passes[first + 1].is_over { return first }
  if diagram.passes[second].is_over and diagram.passes[second + 1].is_over { return second }
  triangle.third
}

spec fn is_side(triangle: Triangle, at: Int) -> Bool {
  at == triangle.first or at == triangle.second or at == triangle.third
}

// A slide swaps the two passes of each side.
spec fn past_slide(triangle: Triangle, at: Int) -> Int {
  if is_side(triangle, at) { at + 1 } else if is_side(triangle, at - 1) { at - 1 } else { at }
}

pub spec fn differ_by_slide(before: Diagram, triangle: Triangle, after: Diagram) -> Bool {
  can_slide(before, triangle)
    and after.passes.size == before.passes.size
    and every at, pass in after.passes {
      pass.is_over == before.passes[past_slide(triangle, at)].is_over
        and pass.partner == past_slide(triangle, before.passes[past_slide(triangle, at)].partner)
    }
}

pub proof fn slide_swaps_sides(before: Diagram, triangle: Triangle, after: Diagram) {
  require apply(before, :slide(triangle)) == after
  claim differ_by_slide(before, triangle, after)
}

// Reflecting twice undoes it, and reflecting everything in one color keeps the rule at a crossing.
proof fn reflections(color: Int, middle: Int, top: Int) {
  require 0 <= color < color_count
  claim reflected(reflected(color, top), top) == color
  claim reflected(reflected(color, middle), top)
    == reflected(reflected(color, top), reflected(middle, top))
}

spec fn fits_along(diagram: Diagram, colors: [Int], side: Int) -> Bool {
  fits_at(diagram, colors, side) and fits_at(diagram, colors, side + 1)
}

spec fn meets(diagram: Diagram, at: Int, side: Int) -> Bool {
  side <= diagram.passes[at].partner <= side + 1
}

// The three sides fit their new colors, given which of them is on top and which is at the bottom.
proof fn layers_fit(
  before: Diagram,
  triangle: Triangle,
  after: Diagram,
  colors: [Int],
  top: Int,
  middle: Int,
  bottom: Int,
) {
  require differ_by_slide(before, triangle, after) and is_coloring(before, colors)
  require top == top_side(before, triangle)
    and is_side(triangle, middle)
    and is_side(triangle, bottom)
  require middle != top and bottom != top and middle != bottom
  require not before.passes[bottom].is_over and not before.passes[bottom + 1].is_over
  claim fits_along(after, slid(before, triangle, colors), top)
  claim fits_along(after, slid(before, triangle, colors), middle)
  claim fits_along(after, slid(before, triangle, colors), bottom)

  next = slid(before, triangle, colors)
  prove fits_along(before, colors, top)
    and fits_along(before, colors, middle)
    and fits_along(before, colors, bottom)
  prove before.passes[top].is_over and before.passes[top + 1].is_over
  prove next[top] == colors[top]
    and next[top + 1] == colors[top]
    and next[top + 2] == colors[top]
    and colors[top + 1] == colors[top]
  prove next[middle] == colors[middle] and next[middle + 2] == colors[middle + 2]
  prove next[bottom] == colors[bottom] and next[bottom + 2] == colors[bottom + 2]

  // These are the passes under the top strand, and those where the other two cross.
  (middle_under, middle_over) = if meets(before, middle, top) {
    (middle, middle + 1)
  } else {
    (middle + 1, middle)
  }

  (bottom_top, bottom_middle) = if meets(before, bottom, top) {
    (bottom, bottom + 1)
  } else {
    (bottom + 1, bottom)
  }

  prove meets(before, middle_under, top) and meets(before, bottom_top, top)
  prove before.passes[bottom_middle].partner == middle_over
  prove before.passes[middle_over].is_over and not before.passes[middle_under].is_over
  prove meets(after, middle_over, top) and meets(after, bottom_middle, top)
  prove after.passes[bottom_top].partner == middle_under
  prove after.passes[middle_under].is_over and not after.passes[middle_over].is_over
  prove not after.passes[bottom].is_over and not after.passes[bottom + 1].is_over

  reflections(colors[middle], 0, colors[top])
  prove next[middle_under] == reflected(colors[middle_over], colors[top])
  reflections(colors[bottom], colors[middle_over], colors[top])
  reflections(colors[bottom + 1], colors[middle_over], colors[top])
  reflections(colors[bottom + 2], colors[middle_over], colors[top])
  prove next[after.passes[bottom_middle].partner] == colors[top]
  if bottom_top == bottom {
    prove next[bottom + 1] == reflected(colors[bottom + 2], colors[top])
    prove next[bottom + 1] == reflected(colors[bottom], next[middle_under])
  } else {
    prove next[bottom + 1] == reflected(colors[bottom], colors[top])
    prove colors[bottom + 2] == reflected(next[bottom + 1], next[middle_under])
  }
}

proof fn sides_fit(before: Diagram, triangle: Triangle, after: Diagram, colors: [Int]) {
  require differ_by_slide(before, triangle, after) and is_coloring(before, colors)
  claim fits_along(after, slid(before, triangle, colors), triangle.first)
  claim fits_along(after, slid(before, triangle, colors), triangle.second)
  claim fits_along(after, slid(before, triangle, colors), triangle.third)

  top = top_side(before, triangle)
  one = if top == triangle.first { triangle.second } else { triangle.first }
  other = if top == triangle.third { triangle.second } else { triangle.third }
  if before.passes[one].is_over or before.passes[one + 1].is_over {
    layers_fit(before, triangle, after, colors, top, one, other)
  } else {
    layers_fit(before, triangle, after, colors, top, other, one)
  }
}

pub proof fn slide_keeps(before: Diagram, triangle: Triangle, after: Diagram, colors: [Int]) {
  require differ_by_slide(before, triangle, after) and shows_knot(before, colors)
  claim shows_knot(after, slid(before, triangle, colors))

  next = slid(before, triangle, colors)
  (a, b, c) = (triangle.first, triangle.second, triangle.third)
  sides_fit(before, triangle, after, colors)
  prove every n in 0..colors.size { is_side(triangle, n - 1) or next[n] == colors[n] }
  prove every at in 0..after.passes.size { fits_at(after, next, at) } by {
    if not is_side(triangle, at) and not is_side(triangle, at - 1) {
      partner = before.passes[at].partner
      prove not is_side(triangle, partner) and not is_side(triangle, partner - 1)
      prove fits_at(before, colors, at)
    }
  }

  if is_one_color(next) {
    prove fits_at(before, colors, a) and fits_at(before, colors, a + 1)
    prove fits_at(before, colors, b) and fits_at(before, colors, b + 1)
    prove fits_at(before, colors, c) and fits_at(before, colors, c + 1)
    prove every n in 0..colors.size { is_side(triangle, n - 1) or colors[n] == next[0] }
    prove colors[a + 1] == next[0] and colors[b + 1] == next[0] and colors[c + 1] == next[0]
  }
}
