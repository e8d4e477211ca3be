import ../tangles/loops { Loop }
import ../tangles/tangler { tangle }
import ./reading { looks_knotted, passes_drawn }
import ./scene { scene }

test "a tangle is drawn with the right strand on top at every crossing" {
  (count, kind) = each((7, Loop.twist), (13, Loop.fold), (12, Loop.coil), (11, Loop.slip))
  twins = tangle(count, kind, each(0..5)) else panic("no tangle was found")
  for is_knotted in [true, false] {
    cord = twins.cord(is_knotted)
    drawn = drawing(scene(cord, 0))
    expect passes_drawn(drawn.whole, drawn.bridges) == cord.diagram().passes
    expect looks_knotted(drawn.whole, drawn.bridges) == is_knotted
  }
}
