// The lower strand of a lap is reflected twice in the same color, so it comes out as it went in.
import ../diagram { Diagram }
import ../moves { Lap }
import ./coloring { fits_at, is_one_color, past, shows_knot, with_stretch, without_stretch }

pub spec fn overlapped(lap: Lap, colors: [Int]) -> [Int] {
  (one, other) = (colors[lap.first], colors[lap.second - 2])
  halfway = with_stretch(colors, lap.first, past(one, other, lap.is_first_over))
  with_stretch(halfway, lap.second, past(other, one, not lap.is_first_over))
}

pub spec fn separated(lap: Lap, colors: [Int]) -> [Int] {
  without_stretch(without_stretch(colors, lap.second), lap.first)
}

// Where a pass goes when a lap is made.
spec fn past_lap(lap: Lap, at: Int) -> Int {
  if at < lap.first { at } else if at + 2 < lap.second { at + 2 } else { at + 4 }
}

// Where a pass that's outside a lap was without it.
spec fn before_lap(lap: Lap, at: Int) -> Int {
  if at <= lap.first { at } else if at <= lap.second { at - 2 } else { at - 4 }
}

spec fn is_in_lap(lap: Lap, at: Int) -> Bool {
  lap.first <= at <= lap.first + 1 or lap.second <= at <= lap.second + 1
}

// `lapped` is `plain` with the lap added.
pub spec fn differ_by_lap(plain: Diagram, lap: Lap, lapped: Diagram) -> Bool {
  lapped.passes.size == plain.passes.size + 4
    and 0 <= lap.first
    and lap.first + 2 <= lap.second <= plain.passes.size + 2
    and (every at in lap.first..=lap.first + 1 {
      lapped.passes[at].is_over == lap.is_first_over
        and lap.second <= lapped.passes[at].partner <= lap.second + 1
    })
    and (every at in lap.second..=lap.second + 1 {
      lapped.passes[at].is_over != lap.is_first_over
        and lap.first <= lapped.passes[at].partner <= lap.first + 1
    })
    and every at, pass in plain.passes {
      lapped.passes[past_lap(lap, at)].is_over == pass.is_over
        and lapped.passes[past_lap(lap, at)].partner == past_lap(lap, pass.partner)
    }
}

pub proof fn overlap_keeps(before: Diagram, lap: Lap, after: Diagram, colors: [Int]) {
  require differ_by_lap(before, lap, after) and shows_knot(before, colors)
  claim shows_knot(after, overlapped(lap, colors))

  next = overlapped(lap, colors)
  prove every n in 0..colors.size { colors[n] == next[past_lap(lap, n)] }
  prove every at in 0..after.passes.size { fits_at(after, next, at) } by {
    if not is_in_lap(lap, at) {
      was = before_lap(lap, at)
      prove past_lap(lap, was) == at and fits_at(before, colors, was)
      prove next[at] == colors[was] and next[at + 1] == colors[was + 1]
      prove next[after.passes[at].partner] == colors[before.passes[was].partner]
    }
  }
}

pub proof fn separate_keeps(before: Diagram, lap: Lap, after: Diagram, colors: [Int]) {
  require differ_by_lap(after, lap, before) and shows_knot(before, colors)
  claim shows_knot(after, separated(lap, colors))

  next = separated(lap, colors)
  (first, second) = (lap.first, lap.second)
  prove fits_at(before, colors, first) and fits_at(before, colors, first + 1)
  prove fits_at(before, colors, second) and fits_at(before, colors, second + 1)
  prove colors[first + 2] == colors[first] and colors[second + 2] == colors[second]
  prove every n in 0..next.size { next[n] == colors[past_lap(lap, n)] }
  prove every at in 0..after.passes.size { fits_at(after, next, at) }

  if is_one_color(next) {
    prove colors[first] == next[first] and colors[second] == next[second - 2]
    prove every n in 0..colors.size { colors[n] == next[0] } by {
      if n != first + 1 and n != second + 1 { prove colors[n] == next[before_lap(lap, n)] }
    }
  }
}
