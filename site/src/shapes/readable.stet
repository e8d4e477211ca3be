// What a shape has to be like for every crossing to be plain to see.
import ./crossings { Crossing, crossings }
import ./point { Point }

pub const table_width = 1000.0
pub const table_height = 640.0

// The cord's two ends stay on these lines, and all the rest of it stays between them. So a loop can
// never slip over an end, which would be a way to untie a knot.
pub const left_end = 110.0
pub const right_end = 850.0

pub const cord_width = 12.0

// A strand that goes under is hidden for this far on each side of the one on top.
pub const gap_width = 6.0

// The line that's drawn is smoother than the beads, which shifts a crossing a little. So these two
// ask for more than is promised below.
const least_crossing_distance = 51.0
const least_crossing_sine = 0.68  // About 43 degrees.

const least_strand_distance = 31.0
const least_bend_cosine = 0.7  // About 45 degrees at one bead.
const table_margin = 14.0

// Two strands can't help being close for this many beads each side of their crossing.
const beads_near_crossing = 3.0

// What README.md promises of a shape. It has its own numbers, so that the check below can't be
// loosened without breaking the promise.
pub spec fn is_as_promised(beads: [Point]) -> Bool {
  found = crossings(beads)
  are_steep_and_apart(found) and strands_keep_clear(beads, found) and stays_between_its_ends(beads)
}

// No crossing is shallower than 40 degrees, or within four cord widths of another.
spec fn are_steep_and_apart(found: [Crossing]) -> Bool {
  sine_of_40_degrees = 0.6428
  every n, one in found {
    one.sine >= sine_of_40_degrees
      and every other in found[..n] { one.spot.distance(other.spot) >= 4.0 * cord_width }
  }
}

// Beads of two strands are two and a half cord widths apart, unless they're at a crossing.
spec fn strands_keep_clear(beads: [Point], found: [Crossing]) -> Bool {
  every second in 0..beads.size {
    every first in 0..second - 2 {
      beads[first].distance(beads[second]) >= 2.5 * cord_width or any met in found {
        max((met.first - F64(first)).abs(), (met.second - F64(second)).abs()) <= 3.0
      }
    }
  }
}

// No loop hangs off the table, or lies round an end.
spec fn stays_between_its_ends(beads: [Point]) -> Bool {
  beads.size >= 2 and every bead in beads[1..beads.size - 1] {
    beads[0].x < bead.x < beads[beads.size - 1].x
      and cord_width <= bead.y <= table_height - cord_width
  }
}

pub fn is_readable(beads: [Point]) -> Bool {
  claim if result { is_as_promised(beads) }

  found = crossings(beads)
  is_on_table(beads) and is_smooth(beads) and are_distinct(found) and keeps_clear(beads, found)
}

fn is_on_table(beads: [Point]) -> Bool {
  if beads.size < 2 or beads[0].x != left_end or beads[beads.size - 1].x != right_end {
    return false
  }

  beads[1..beads.size - 1].all(bead => {
    left_end < bead.x < right_end and table_margin <= bead.y <= table_height - table_margin
  })
}

pub fn is_smooth(beads: [Point]) -> Bool {
  for at in 2..beads.size {
    (before, after) = (beads[at - 1].minus(beads[at - 2]), beads[at].minus(beads[at - 1]))
    if not (before.unit().dot(after.unit()) >= least_bend_cosine) { return false }
  }

  true
}

// Three strands through one spot would be three crossings at no distance from each other.
fn are_distinct(found: [Crossing]) -> Bool {
  claim if result { are_steep_and_apart(found) }

  for n, one in found {
    if not (one.sine >= least_crossing_sine) { return false }
    if not found[..n].all(other => one.spot.distance(other.spot) >= least_crossing_distance) {
      return false
    }
  }

  true
}

// Strands that come close without crossing would look as if they might.
fn keeps_clear(beads: [Point], found: [Crossing]) -> Bool {
  claim if result { strands_keep_clear(beads, found) }

  for second in 0..beads.size {
    for first in 0..second - 2 {
      if beads[first].distance(beads[second]) >= least_strand_distance { continue }
      if not found.any(met => is_at(met, first, second)) { return false }
    }
  }

  true
}

fn is_at(met: Crossing, first: Int, second: Int) -> Bool {
  max((met.first - F64(first)).abs(), (met.second - F64(second)).abs()) <= beads_near_crossing
}
