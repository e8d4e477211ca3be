// What a picture is given, all through the lifting of a practice cord's loops.
import ../game/drills { deal_drill }
import ../game/levels { Level }
import ../shapes/crossings { silhouette }
import ../tangles/lifts { frames_to_lift }
import ../tangles/loops { Loop }
import ./camera { close_up, close_up_after }
import ./drawing { drawing }
import ./reading { looks_knotted }
import ./scene { Scene, scene }

test "twins are lifted alike, and each stop can be read" (kind: Loop, level: Level, seed: u32) {
  set_time_limit(120s)
  twins = deal_drill(kind, level, seed, true).twins
  var counts = List<Int>()
  for lifted in 0..=frames_to_lift(twins) by 7 {
    knotted = scene(twins.knotted, lifted, lifted: lifted)
    free = scene(twins.free, lifted, lifted: lifted)
    expect Scene { ..knotted, diagram: free.diagram } == free
    expect silhouette(free.beads).outline == free.diagram.outline()
    shot = close_up_after(twins.free, lifted)
    expect shot == close_up_after(twins.knotted, lifted)
    expect shot.size.x <= 785.0 and shot.size.y <= 657.0
    if lifted % 42 != 0 { continue }

    expect shot == close_up(free.beads)
    (one, other) = (drawing(knotted), drawing(free))
    expect looks_knotted(one.whole, one.bridges) and not looks_knotted(other.whole, other.bridges)
    counts.push(one.bridges.size)
  }

  for n in 1..counts.size {
    taken = counts[n - 1] - counts[n]
    expect if kind is :curl | :twist { taken == 1 } else { taken >= 2 }
  }

  expect counts.size >= 2
    and counts.last() == twins.knotted.history.origin.diagram().crossing_count()
}

test "after a lift, the pull starts with the ends where they were, and takes them all the way" {
  cord = deal_drill(:curl, 3, 1, each(true, false)).cord()
  lifted = each(20, 42)
  progress =
    [0, lifted, lifted + 1, cord.last_frame()].map(n => scene(cord, n, lifted: lifted).progress)
  expect progress[..2] == [0.0, 0.0] and 0.0 < progress[2] < 0.02 and progress[3] == 1.0
}
