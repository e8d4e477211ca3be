// Every tangle is made twice over: once from a known knot, and once from a plain cord. The two have
// the same shape, and differ only in which strand is on top at one crossing.
import ../knots/diagram { Diagram }
import ../shapes/crossings { silhouette }
import ../shapes/curve { place }
import ../shapes/point { Point }
import ../shapes/readable { is_readable }
import ./cord { Cord }
import ./loops { Loop, shows_no_other_kind }

// `switched` is the position of a pass through the crossing that differs.
pub type Twins {
  pub readonly knotted: Cord,
  pub readonly free: Cord,
  pub readonly switched: Int,
  pub readonly disguise: Loop,
}
  claim @knotted.history.origin != :plain and @free.history.origin == :plain
  claim @knotted.shape() == @free.shape() and is_readable(@free.shape())
  claim differ_only_at(@knotted.diagram(), @free.diagram(), @switched)
  claim silhouette(@free.shape()).outline == @free.diagram().outline()
  // A mistake is put down to the disguise. This looks at the knot, which adds no loops of its own.
  claim shows_no_other_kind(@knotted.diagram(), @disguise)

pub spec fn differ_only_at(one: Diagram, other: Diagram, switched: Int) -> Bool {
  0 <= switched < one.passes.size
    and one.passes.size == other.passes.size
    and every at, pass in one.passes {
      is_switched = at == switched or pass.partner == switched
      other.passes[at].partner == pass.partner
        and (other.passes[at].is_over != pass.is_over) == is_switched
    }
}

// The position of a pass through the crossing that differs, or none unless just one does.
pub fn only_difference(one: Diagram, other: Diagram) -> Int? {
  claim if result is some(switched) { differ_only_at(one, other, switched) }

  switched = other.passes.common_prefix(one.passes).size
  if switched == one.passes.size or other != one.with_switch(switched) { none } else { switched }
}

// This is the only way to make twins. It returns none unless they keep all the rules above.
pub fn Twins.of(take knotted: Cord, take free: Cord, disguise: Loop) -> Twins? {
  claim if result is some(twins) {
    identical(twins.free, old free) and twins.disguise == disguise
  }

  if not knotted.history.is_knotted() or free.history.is_knotted() { return none }
  if knotted.shape() != free.shape() or not is_readable(free.shape()) { return none }
  if silhouette(free.shape()).outline != free.diagram().outline() { return none }
  if not shows_no_other_kind(knotted.diagram(), disguise) { return none }
  switched = try only_difference(knotted.diagram(), free.diagram())
  Twins { knotted, free, switched, disguise }
}

pub fn Twins.cord(self, is_knotted: Bool) -> read Cord {
  claim result.history.is_knotted() == is_knotted

  // Neither the number of crossings nor the shape gives the answer away.
  claim result.diagram().crossing_count() == @crossing_count() and result.shape() == @free.shape()

  if is_knotted { @knotted } else { @free }
}

pub fn Twins.crossing_count(self) -> Int { @free.diagram().crossing_count() }

// Where the crossing that differs has got to, for as long as the twins are pulled alike.
pub fn Twins.switched_spot(self, undone: Int) -> Point? {
  knotted = @knotted.still(@knotted.frame_after(undone))
  free = @free.still(@free.frame_after(undone))
  if knotted.beads != free.beads { return none }
  at = free.diagram.passes.common_prefix(knotted.diagram.passes).size
  place(free.beads, silhouette(free.beads).places[at])
}
