// Fox's colorings, which tell a knot from a plain cord. This file is only for proofs, and never
// runs.
//
// Give each stretch of cord between two passes a number, called its color. A strand keeps its color
// as it goes over. As it goes under, its color is reflected in the color of the strand above.
// What's proved here is that a cord that can be colored with more than one color still can be after
// a move.
import ./diagram { Diagram }
import ./moves { Curl, Lap, Move, Triangle, apply, can_be_undone, can_slide }

// Colors go round a circle, whose size has a factor in common with every known knot's determinant.
pub const color_count = 105

spec fn reflected(color: Int, above: Int) -> Int { (2 * above - color).floor_mod(color_count) }

spec fn past(color: Int, above: Int, is_over: Bool) -> Int {
  if is_over { color } else { reflected(color, above) }
}

// `colors[at]` is the color on the way into pass `at`.
spec fn fits_at(diagram: Diagram, colors: [Int], at: Int) -> Bool {
  pass = diagram.passes[at]
  colors[at + 1] == past(colors[at], colors[pass.partner], pass.is_over)
}

spec fn is_coloring(diagram: Diagram, colors: [Int]) -> Bool {
  colors.size == diagram.passes.size + 1
    and (every color in colors { 0 <= color < color_count })
    and every at in 0..diagram.passes.size { fits_at(diagram, colors, at) }
}

spec fn is_one_color(colors: [Int]) -> Bool {
  every color in colors { color == colors[0] }
}

pub spec fn shows_knot(diagram: Diagram, colors: [Int]) -> Bool {
  is_coloring(diagram, colors) and not is_one_color(colors)
}

// The colors after a move. Only the short stretches within the move are new.
pub spec fn carried(diagram: Diagram, move: Move, colors: [Int]) -> [Int] {
  match move {
    :twist(curl) => with_stretch(colors, curl.at, colors[curl.at])
    :untwist(curl) => without_stretch(colors, curl.at)
    :overlap(lap) => overlapped(lap, colors)
    :separate(lap) => without_stretch(without_stretch(colors, lap.second), lap.first)
    :slide(triangle) => slid(diagram, triangle, colors)
  }
}

// Cuts the stretch `at` in three, and gives its middle this color.
spec fn with_stretch(colors: [Int], at: Int, color: Int) -> [Int] {
  range_list(0, colors.size + 2).map(n => {
    if n <= at { colors[n] } else if n == at + 1 { color } else { colors[n - 2] }
  })
}

spec fn without_stretch(colors: [Int], at: Int) -> [Int] {
  range_list(0, colors.size - 2).map(n => if n <= at { colors[n] } else { colors[n + 2] })
}

spec fn overlapped(lap: Lap, colors: [Int]) -> [Int] {
  (one, other) = (colors[lap.first], colors[lap.second - 2])
  halfway = with_stretch(colors, lap.first, past(one, other, lap.is_first_over))
  with_stretch(halfway, lap.second, past(other, one, not lap.is_first_over))
}

spec fn slid(diagram: Diagram, triangle: Triangle, colors: [Int]) -> [Int] {
  range_list(0, colors.size).map(n => {
    if is_side(triangle, n - 1) { slid_side(diagram, triangle, colors, n - 1) } else { colors[n] }
  })
}

spec fn slid_side(diagram: Diagram, triangle: Triangle, colors: [Int], side: Int) -> Int {
  (one, next) = (diagram.passes[side], diagram.passes[side + 1])
  if one.is_over { return colors[side + 2] }
  if next.is_over { return colors[side] }

  // The bottom strand is worked out from the end at which it now goes under the top one.
  top = top_side(diagram, triangle)
  reflected(
    if top <= one.partner <= top + 1 { colors[side + 2] } else { colors[side] },
    colors[top],
  )
}

spec fn top_side(diagram: Diagram, triangle: Triangle) -> Int {
  (first, second) = (triangle.first, triangle.second)
  if diagram.passes[first].is_over and diagram.passes[first + 1].is_over { return first }
  if diagram.passes[second].is_over and diagram.passes[second + 1].is_over { return second }
  triangle.third
}

proof fn twist_keeps(before: Diagram, curl: Curl, after: Diagram, colors: [Int]) {
  require apply(before, :twist(curl)) == after and shows_knot(before, colors)
  claim shows_knot(after, carried(before, :twist(curl), colors))

  next = carried(before, :twist(curl), colors)
  prove every n in 0..colors.size {
    colors[n] == next[if n <= curl.at { n } else { n + 2 }]
  }
}

proof fn untwist_keeps(before: Diagram, curl: Curl, after: Diagram, colors: [Int]) {
  require apply(before, :untwist(curl)) == after and shows_knot(before, colors)
  claim shows_knot(after, carried(before, :untwist(curl), colors))

  next = carried(before, :untwist(curl), colors)
  prove fits_at(before, colors, curl.at) and fits_at(before, colors, curl.at + 1)
  prove colors[curl.at + 1] == colors[curl.at] and colors[curl.at + 2] == colors[curl.at]
  prove every n in 0..colors.size {
    colors[n] == next[if n <= curl.at { n } else { max(n - 2, curl.at) }]
  }
}

// Where a pass goes when a lap is made.
spec fn past_lap(lap: Lap, at: Int) -> Int {
  if at < lap.first { at } else if at + 2 < lap.second { at + 2 } else { at + 4 }
}

// Where a pass that's outside a lap was without it.
spec fn before_lap(lap: Lap, at: Int) -> Int {
  if at <= lap.first { at } else if at <= lap.second { at - 2 } else { at - 4 }
}

spec fn is_in_lap(lap: Lap, at: Int) -> Bool {
  lap.first <= at <= lap.first + 1 or lap.second <= at <= lap.second + 1
}

// `lapped` is `plain` with the lap added.
spec fn differ_by_lap(plain: Diagram, lap: Lap, lapped: Diagram) -> Bool {
  lapped.passes.size == plain.passes.size + 4
    and 0 <= lap.first
    and lap.first + 2 <= lap.second <= plain.passes.size + 2
    and (every at in lap.first..=lap.first + 1 {
      lapped.passes[at].is_over == lap.is_first_over
        and lap.second <= lapped.passes[at].partner <= lap.second + 1
    })
    and (every at in lap.second..=lap.second + 1 {
      lapped.passes[at].is_over != lap.is_first_over
        and lap.first <= lapped.passes[at].partner <= lap.first + 1
    })
    and every at, pass in plain.passes {
      lapped.passes[past_lap(lap, at)].is_over == pass.is_over
        and lapped.passes[past_lap(lap, at)].partner == past_lap(lap, pass.partner)
    }
}

proof fn overlap_adds_lap(plain: Diagram, lap: Lap, lapped: Diagram) {
  require apply(plain, :overlap(lap)) == lapped
  claim differ_by_lap(plain, lap, lapped)
}

proof fn separate_removes_lap(lapped: Diagram, lap: Lap, plain: Diagram) {
  require apply(lapped, :separate(lap)) == plain
  claim differ_by_lap(plain, lap, lapped)
}

proof fn overlap_keeps(before: Diagram, lap: Lap, after: Diagram, colors: [Int]) {
  require differ_by_lap(before, lap, after) and shows_knot(before, colors)
  claim shows_knot(after, overlapped(lap, colors))

  next = overlapped(lap, colors)
  prove every n in 0..colors.size { colors[n] == next[past_lap(lap, n)] }
  prove every at in 0..after.passes.size { fits_at(after, next, at) } by {
    if not is_in_lap(lap, at) {
      was = before_lap(lap, at)
      prove past_lap(lap, was) == at and fits_at(before, colors, was)
      prove next[at] == colors[was] and next[at + 1] == colors[was + 1]
      prove next[after.passes[at].partner] == colors[before.passes[was].partner]
    }
  }
}

proof fn separate_keeps(before: Diagram, lap: Lap, after: Diagram, colors: [Int]) {
  require differ_by_lap(after, lap, before) and shows_knot(before, colors)
  claim shows_knot(after, carried(before, :separate(lap), colors))

  next = carried(before, :separate(lap), colors)
  (first, second) = (lap.first, lap.second)
  prove fits_at(before, colors, first) and fits_at(before, colors, first + 1)
  prove fits_at(before, colors, second) and fits_at(before, colors, second + 1)
  prove colors[first + 2] == colors[first] and colors[second + 2] == colors[second]
  prove every n in 0..next.size { next[n] == colors[past_lap(lap, n)] }
  prove every at in 0..after.passes.size { fits_at(after, next, at) } by {
    was = past_lap(lap, at)
    prove fits_at(before, colors, was)
    prove next[at] == colors[was] and next[at + 1] == colors[was + 1]
    prove next[after.passes[at].partner] == colors[before.passes[was].partner]
  }

  if is_one_color(next) {
    prove colors[first] == next[first] and colors[second] == next[second - 2]
    prove colors[first + 1] == next[0] and colors[second + 1] == next[0]
    prove every n in 0..colors.size { colors[n] == next[0] } by {
      if n != first + 1 and n != second + 1 { prove colors[n] == next[before_lap(lap, n)] }
    }
  }
}

spec fn is_side(triangle: Triangle, at: Int) -> Bool {
  at == triangle.first or at == triangle.second or at == triangle.third
}

// A slide swaps the two passes of each side.
spec fn past_slide(triangle: Triangle, at: Int) -> Int {
  if is_side(triangle, at) { at + 1 } else if is_side(triangle, at - 1) { at - 1 } else { at }
}

spec fn differ_by_slide(before: Diagram, triangle: Triangle, after: Diagram) -> Bool {
  can_slide(before, triangle)
    and after.passes.size == before.passes.size
    and every at, pass in after.passes {
      pass.is_over == before.passes[past_slide(triangle, at)].is_over
        and pass.partner == past_slide(triangle, before.passes[past_slide(triangle, at)].partner)
    }
}

proof fn slide_swaps_sides(before: Diagram, triangle: Triangle, after: Diagram) {
  require apply(before, :slide(triangle)) == after
  claim differ_by_slide(before, triangle, after)
}

// Reflecting twice undoes it, and reflecting everything in one color keeps the rule at a crossing.
proof fn reflections(color: Int, middle: Int, top: Int) {
  require 0 <= color < color_count
  claim reflected(reflected(color, top), top) == color
  claim reflected(reflected(color, middle), top)
    == reflected(reflected(color, top), reflected(middle, top))
}

spec fn fits_along(diagram: Diagram, colors: [Int], side: Int) -> Bool {
  fits_at(diagram, colors, side) and fits_at(diagram, colors, side + 1)
}

spec fn meets(diagram: Diagram, at: Int, side: Int) -> Bool {
  side <= diagram.passes[at].partner <= side + 1
}

proof fn layers_fit(
  before: Diagram,
  triangle: Triangle,
  after: Diagram,
  colors: [Int],
  top: Int,
  middle: Int,
  bottom: Int,
) {
  require differ_by_slide(before, triangle, after) and is_coloring(before, colors)
  require top == top_side(before, triangle)
    and is_side(triangle, middle)
    and is_side(triangle, bottom)
  require middle != top and bottom != top and middle != bottom
  require not before.passes[bottom].is_over and not before.passes[bottom + 1].is_over
  claim fits_along(after, slid(before, triangle, colors), top)
  claim fits_along(after, slid(before, triangle, colors), middle)
  claim fits_along(after, slid(before, triangle, colors), bottom)

  next = slid(before, triangle, colors)
  prove fits_along(before, colors, top)
    and fits_along(before, colors, middle)
    and fits_along(before, colors, bottom)
  prove before.passes[top].is_over and before.passes[top + 1].is_over
  prove next[top] == colors[top]
    and next[top + 1] == colors[top]
    and next[top + 2] == colors[top]
    and colors[top + 1] == colors[top]
  prove next[middle] == colors[middle] and next[middle + 2] == colors[middle + 2]
  prove next[bottom] == colors[bottom] and next[bottom + 2] == colors[bottom + 2]

  // These are the passes under the top strand, and those where the other two cross.
  (middle_under, middle_over) = if meets(before, middle, top) {
    (middle, middle + 1)
  } else {
    (middle + 1, middle)
  }

  (bottom_top, bottom_middle) = if meets(before, bottom, top) {
    (bottom, bottom + 1)
  } else {
    (bottom + 1, bottom)
  }

  prove meets(before, middle_under, top) and meets(before, bottom_top, top)
  prove before.passes[bottom_middle].partner == middle_over
  prove before.passes[middle_over].is_over and not before.passes[middle_under].is_over
  prove meets(after, middle_over, top) and meets(after, bottom_middle, top)
  prove after.passes[bottom_top].partner == middle_under
  prove after.passes[middle_under].is_over and not after.passes[middle_over].is_over
  prove not after.passes[bottom].is_over and not after.passes[bottom + 1].is_over

  reflections(colors[middle], 0, colors[top])
  prove next[middle_under] == reflected(colors[middle_over], colors[top])
  reflections(colors[bottom], colors[middle_over], colors[top])
  reflections(colors[bottom + 1], colors[middle_over], colors[top])
  reflections(colors[bottom + 2], colors[middle_over], colors[top])
  prove next[after.passes[bottom_middle].partner] == colors[top]
  if bottom_top == bottom {
    prove next[bottom + 1] == reflected(colors[bottom + 2], colors[top])
    prove next[bottom + 1] == reflected(colors[bottom], next[middle_under])
  } else {
    prove next[bottom + 1] == reflected(colors[bottom], colors[top])
    prove colors[bottom + 2] == reflected(next[bottom + 1], next[middle_under])
  }
}

proof fn sides_fit(before: Diagram, triangle: Triangle, after: Diagram, colors: [Int]) {
  require differ_by_slide(before, triangle, after) and is_coloring(before, colors)
  claim fits_along(after, slid(before, triangle, colors), triangle.first)
  claim fits_along(after, slid(before, triangle, colors), triangle.second)
  claim fits_along(after, slid(before, triangle, colors), triangle.third)

  top = top_side(before, triangle)
  one = if top == triangle.first { triangle.second } else { triangle.first }
  other = if top == triangle.third { triangle.second } else { triangle.third }
  if before.passes[one].is_over or before.passes[one + 1].is_over {
    layers_fit(before, triangle, after, colors, top, one, other)
  } else {
    layers_fit(before, triangle, after, colors, top, other, one)
  }
}

proof fn slide_keeps(before: Diagram, triangle: Triangle, after: Diagram, colors: [Int]) {
  require differ_by_slide(before, triangle, after) and shows_knot(before, colors)
  claim shows_knot(after, slid(before, triangle, colors))

  next = slid(before, triangle, colors)
  (a, b, c) = (triangle.first, triangle.second, triangle.third)
  sides_fit(before, triangle, after, colors)
  prove every n in 0..colors.size { is_side(triangle, n - 1) or next[n] == colors[n] }
  prove every at in 0..after.passes.size { fits_at(after, next, at) } by {
    if not is_side(triangle, at) and not is_side(triangle, at - 1) {
      partner = before.passes[at].partner
      prove not is_side(triangle, partner) and not is_side(triangle, partner - 1)
      prove fits_at(before, colors, at)
    }
  }

  if is_one_color(next) {
    prove fits_at(before, colors, a) and fits_at(before, colors, a + 1)
    prove fits_at(before, colors, b) and fits_at(before, colors, b + 1)
    prove fits_at(before, colors, c) and fits_at(before, colors, c + 1)
    prove every n in 0..colors.size { is_side(triangle, n - 1) or colors[n] == next[0] }
    prove colors[a + 1] == next[0] and colors[b + 1] == next[0] and colors[c + 1] == next[0]
  }
}

pub proof fn move_keeps(before: Diagram, move: Move, after: Diagram, colors: [Int]) {
  require apply(before, move) == after and shows_knot(before, colors)
  claim shows_knot(after, carried(before, move, colors))

  match move {
    :twist(curl) => twist_keeps(before, curl, after, colors)
    :untwist(curl) => untwist_keeps(before, curl, after, colors)
    :overlap(lap) => {
      overlap_adds_lap(before, lap, after)
      overlap_keeps(before, lap, after, colors)
    }
    :separate(lap) => {
      separate_removes_lap(before, lap, after)
      separate_keeps(before, lap, after, colors)
    }
    :slide(triangle) => {
      slide_swaps_sides(before, triangle, after)
      slide_keeps(before, triangle, after, colors)
    }
  }
}
