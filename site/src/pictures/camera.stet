// Which part of the table is in view.
import ../shapes/crossings { silhouette }
import ../shapes/point { Point, point }
import ../shapes/readable { table_height, table_width }
import ../tangles/cord { Cord }
import ../tangles/motion { frames_per_motion, share_at }

pub data View { corner: Point, size: Point }

const close_up_margin = 22.0

pub const whole_table = wide_view(0.0)

// The whole table, and this much more at each end.
pub fn wide_view(reach: F64) -> View {
  View { corner: point(-reach, 0.0), size: point(table_width + 2.0 * reach, table_height) }
}

// All of the cord from its first crossing to its last. The rest can't change the answer.
pub fn close_up(beads: [Point]) -> View {
  // The styles leave room for a close-up of this size, so that any question can be read.
  claim if beads.all(lies_on_table) and not silhouette(beads).places.is_empty() {
    result.size.x <= 785.0 and result.size.y <= 657.0
  }

  places = silhouette(beads).places
  (some(first), some(last)) = (places.first(), places.last()) else return whole_table
  tangled = beads[first.floor().to_int_clamped()..=last.ceil().to_int_clamped()]
  var low = tangled[0], high = tangled[0]
  for bead in tangled {
    invariant if beads.all(lies_on_table) { lies_on_table(low) and lies_on_table(high) }

    low = point(min(low.x, bead.x), min(low.y, bead.y))
    high = point(max(high.x, bead.x), max(high.y, bead.y))
  }

  margin = point(close_up_margin, close_up_margin)
  View { corner: low.minus(margin), size: high.minus(low).plus(margin.times(2.0)) }
}

// Each stop between lifts has its own close-up, and the view moves with the cord from one to the
// next.
pub fn close_up_after(cord: Cord, lifted: Int) -> View {
  within = lifted % frames_per_motion
  last = close_up(cord.still(cord.frame_after(lifted - within)).beads)
  if within == 0 { return last }
  next = close_up(cord.still(cord.frame_after(lifted - within + frames_per_motion)).beads)
  last.toward(next, share_at(F64(within)))
}

// The check on every deal keeps each bead between the two ends within these lines.
spec fn lies_on_table(bead: Point) -> Bool { 110.0 <= bead.x <= 850.0 and 14.0 <= bead.y <= 626.0 }

// Draws back just far enough to see this far each way from a spot.
pub fn View.holding(self, spot: Point, reach: F64) -> View {
  far = @corner.plus(@size)
  low = point(min(@corner.x, spot.x - reach), min(@corner.y, spot.y - reach))
  high = point(max(far.x, spot.x + reach), max(far.y, spot.y + reach))
  View { corner: low, size: high.minus(low) }
}

pub fn View.toward(self, other: View, share: F64) -> View {
  View { corner: @corner.toward(other.corner, share), size: @size.toward(other.size, share) }
}
