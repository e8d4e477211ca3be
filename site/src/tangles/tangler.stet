// Makes twins by trial and error. It only proposes motions, and `Cord` and `Twins` accept or refuse
// them, so a mistake here can waste time but can't make a wrong puzzle.
import random { Rng }
import ../knots/known { Knot, Origin }
import ../shapes/crossings { crossings }
import ../shapes/curve { evened, restrung }
import ../shapes/point { Point, point }
import ../shapes/readable { is_readable }
import ../shapes/settle { settled }
import ./cord { Cord }
import ./decoy { decoy }
import ./loops { Loop, gesture, is_made_by, lies_like }
import ./motion { Grip, watch }
import ./poses { center, loose, tightened }
import ./twins { Twins }

const most_starts = 200
const most_gestures = 150

// Hides a knot and its decoy under loops of one kind, until they have that many crossings.
pub fn tangle(crossing_count: Int, disguise: Loop, seed: Int) -> Twins? {
  claim if result is some(twins) {
    twins.crossing_count() == crossing_count and twins.disguise == disguise
  }

  var rng = random.new(seed)
  knots = Knot.all.filter(knot => can_make_up(crossing_count - knot.crossing_count(), disguise))
  for _ in 0..most_starts {
    bare = bare_twins(try rng.choice(knots), disguise, edit rng) else continue
    if disguised(bare, crossing_count, edit rng) is some(twins) {
      if twins.crossing_count() == crossing_count and twins.disguise == disguise { return twins }
    }
  }

  none
}

// Whether loops of this kind can add just so many crossings, and not so many as to be monotonous.
fn can_make_up(missing: Int, kind: Loop) -> Bool {
  match kind {
    :curl => 1 <= missing <= 4
    :twist => 2 <= missing <= 4
    :coil => missing >= 3 and missing != 4
    :fold | :slip => missing >= kind.fewest and missing % 2 == 0
  }
}

// A knot and its decoy, tossed on the table with nothing to hide them.
fn bare_twins(knot: Knot, disguise: Loop, edit rng: Rng) -> Twins? {
  origin = Origin.tied(knot, rng.chance(0.5))
  beads = loose(knot, rng.chance(0.5))
  diagram = origin.diagram()
  free = try decoy(diagram.with_switch(rng.below(diagram.passes.size)), beads, edit rng)
  loosening = try watch(diagram, tightened(knot, beads), beads, Grip {})
  knotted = try Cord.begun(origin, loosening)
  toss = try watch(diagram, beads, settled(tossed(beads, edit rng)), Grip {})
  Twins.of(try knotted.after(toss), try free.after(toss), disguise)
}

// Swirls the middle of the cord, and moves its ends up or down.
fn tossed(beads: [Point], edit rng: Rng) -> List<Point> {
  swirl = (rng.float() - 0.5) * 3.6
  (left_lift, right_lift) = ((rng.float() - 0.5) * 300.0, (rng.float() - 0.5) * 300.0)
  moved = beads.map(bead => {
    offset = bead.minus(center)
    outness = ((offset.length() - 190.0) / 150.0).clamp(0.0, 1.0)
    lift = if offset.x < 0.0 { left_lift } else { right_lift }
    if outness == 1.0 { return bead.plus(point(0.0, lift)) }
    center.plus(offset.turned(swirl * (1.0 - outness))).plus(point(0.0, lift * outness))
  })

  restrung(moved, beads.size)
}

fn disguised(take twins: Twins, crossing_count: Int, edit rng: Rng) -> Twins? {
  var previous: Grip? = none
  for _ in 0..most_gestures {
    missing = crossing_count - twins.crossing_count()
    (looped, grip) = with_loop(twins, missing, previous, edit rng) else continue
    if looped.crossing_count() == crossing_count { return looped }
    (twins, previous) = (looped, grip)
  }

  none
}

// Tries once to add a loop. The cheap tests come first, since most tries come to nothing.
fn with_loop(twins: Twins, missing: Int, previous: Grip?, edit rng: Rng) -> (Twins, Grip)? {
  kind = twins.disguise
  made = gesture(kind, twins.free.shape(), previous, edit rng)
  count = crossings(made.to).size
  added = count - twins.crossing_count()
  if not (kind.fewest <= added <= kind.most) { return none }
  if added != missing and missing - added < kind.fewest { return none }

  shape = settled(made.to)
  if crossings(shape).size != count or not is_readable(shape) { return none }
  motion = try watch(twins.free.diagram(), made.from, shape, made.grip)
  if not is_made_by(kind, motion.moves.map(timed => timed.move)) { return none }
  (knotted, free) = (try twins.knotted.after(motion), try twins.free.after(motion))
  if not lies_like(kind, knotted, made.grip) or not lies_like(kind, free, made.grip) { return none }
  (try Twins.of(knotted, free, kind), made.grip)
}
