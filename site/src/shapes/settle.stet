// Lets a shape relax as a springy cord would, so that loops round out and strands make room for
// each other. Nothing depends on this being right: whatever it gives is checked afterward.
import ./crossings { Crossing, crossings }
import ./curve { spacing }
import ./point { Point, origin, point }
import ./readable { left_end, right_end, table_height }

// Finding what's near what is slow, so it's done once in each round of steps.
const rounds = 20
const steps_per_round = 8

const stretch_stiffness = 0.25
const bend_stiffness = 0.14
const momentum = 0.93

const strand_reach = 78.0
const strand_push = 0.007
const crowding_distance = 92.0
const crowding_push = 0.012
const wall_margin = 50.0
const wall_push = 0.02

// This many beads at each end are held still, which keeps the plug and the earbuds level.
const held = 2

pub fn settled(take beads: List<Point>) -> List<Point> {
  var speeds = List.filled(beads.size, origin)
  for _ in 0..rounds {
    pairs = close_pairs(beads)
    crowding = crowding_forces(crossings(beads), beads.size)
    for _ in 0..steps_per_round {
      var forces = copy crowding
      add_springs(edit forces, beads)
      add_repulsion(edit forces, beads, pairs)
      for at in held..beads.size - held {
        speeds[at] = speeds[at].times(momentum).plus(forces[at]).plus(wall_force(beads[at]))
        beads[at] = beads[at].plus(speeds[at])
      }
    }
  }

  beads
}

fn close_pairs(beads: [Point]) -> List<(Int, Int)> {
  var pairs = List<(Int, Int)>()
  for second, bead in beads {
    for first in 0..second - 3 {
      (dx, dy) = (beads[first].x - bead.x, beads[first].y - bead.y)
      if dx * dx + dy * dy < strand_reach * strand_reach { pairs.push((first, second)) }
    }
  }

  pairs
}

// Each link keeps its length, and each bead resists being bent.
fn add_springs(edit forces: [Point], beads: [Point]) {
  for at in 1..beads.size {
    link = beads[at].minus(beads[at - 1])
    pull = link.times(stretch_stiffness * (1.0 - spacing / max(link.length(), 1.0)))
    forces[at - 1] = forces[at - 1].plus(pull)
    forces[at] = forces[at].minus(pull)
  }

  for at in 1..beads.size - 1 {
    bend = beads[at - 1].plus(beads[at + 1]).minus(beads[at].times(2.0)).times(bend_stiffness)
    forces[at - 1] = forces[at - 1].minus(bend)
    forces[at] = forces[at].plus(bend.times(2.0))
    forces[at + 1] = forces[at + 1].minus(bend)
  }
}

// The push is soft, so strands can still cross. It also turns them to cross more squarely.
fn add_repulsion(edit forces: [Point], beads: [Point], pairs: [(Int, Int)]) {
  for (first, second) in pairs {
    apart = beads[second].minus(beads[first])
    closeness = max(1.0 - apart.dot(apart) / (strand_reach * strand_reach), 0.0)
    push = apart.times(strand_push * closeness * closeness)
    forces[first] = forces[first].minus(push)
    forces[second] = forces[second].plus(push)
  }
}

// Crossings that are close together push each other's strands away.
fn crowding_forces(found: [Crossing], bead_count: Int) -> List<Point> {
  var forces = List.filled(bead_count, origin)
  for one in found {
    for other in found {
      distance = one.spot.distance(other.spot)
      if distance == 0.0 or distance >= crowding_distance { continue }
      push = one.spot.minus(other.spot).times(crowding_push * (crowding_distance / distance - 1.0))
      for along in [one.first, one.second] {
        link = along.floor().to_int_clamped(0, bead_count - 2)
        forces[link] = forces[link].plus(push)
        forces[link + 1] = forces[link + 1].plus(push)
      }
    }
  }

  forces
}

fn wall_force(bead: Point) -> Point {
  x = bead.x.clamp(left_end + wall_margin, right_end - wall_margin)
  y = bead.y.clamp(wall_margin, table_height - wall_margin)
  point(x, y).minus(bead).times(wall_push)
}
