import ../shapes/curve { restrung }
import ../shapes/helpers { cord_through, curl_of }
import ../shapes/point { point }

fn diagram_of(code: Str) -> Diagram { Diagram.parse(code) else panic("{code} isn't a diagram") }

fn moves_between(code: Str, from: [Point], to: [Point], grip: Grip = Grip {}) -> List<Move>? {
  motion = try watch(diagram_of(code), from.list(), restrung(to, from.size), grip)
  motion.moves.map(timed => timed.move)
}

// A Z whose top stroke sags by this much. It meets the middle stroke at about 130.
fn sagging(depth: F64) -> List<Point> {
  corners = [(0.0, 0.0), (150.0, depth), (300.0, 0.0), (300.0, 130.0), (0.0, 131.0), (0.0, 400.0)]
  corners.map(((x, y)) => point(x, y))
}

test "a curl that grows is added, and one that shrinks is removed" {
  straight = restrung(cord_through([]), 60)
  curl = Curl { at: 0, is_over: true }
  expect moves_between("", straight, curl_of(160.0)) == some([:add_curl(curl)])
  expect moves_between("Aa", curl_of(160.0), straight) == some([:remove_curl(curl)])
}

test "a strand that's pushed across another goes over or under, as it's told" {
  goes_over = each(true, false)
  grip = Grip { start: 0, end: 2, goes_over: [goes_over] }
  motion = watch(Diagram.plain(), sagging(0.0), sagging(200.0), grip) else panic("it's an overlap")
  lap = Lap { first: 0, second: 2, is_first_over: goes_over, is_same_way: false }
  expect motion.moves.map(timed => timed.move) == [:overlap(lap)]
}

test "a strand can be drawn off another, but not through it" {
  expect watch(diagram_of("ABba"), sagging(200.0), sagging(0.0), Grip {}) is not none
  expect watch(diagram_of("AbBa"), sagging(200.0), sagging(0.0), Grip {}) is none
}

test "a motion has to start from a picture of its diagram" {
  expect watch(diagram_of("Aa"), sagging(0.0), sagging(10.0), Grip {}) is none
}

// A Z whose top stroke sags in two places, which are far apart along it.
fn sagging_twice(one: F64, other: F64) -> List<Point> {
  top = restrung([point(0.0, 0.0), point(300.0, 0.0)], 21)
  rest = [point(300.0, 130.0), point(0.0, 130.0), point(0.0, 400.0)]
  List.filled_by(top.size, at => {
    Point { ..top[at], y: if at == 5 { one } else if at == 15 { other } else { 0.0 } }
  }) + rest
}

test "a strand can't be drawn through another between two frames, either" {
  // One sag leaves the middle stroke and the other reaches it, both between frames 21 and 22.
  (from, to) = (sagging_twice(203.0, 56.0), sagging_twice(61.0, 198.0))
  expect watch(diagram_of("AbBa"), from, to, Grip {}) is none

  motion = watch(diagram_of("ABba"), from, to, Grip { end: 20 }) else panic("it only lies on top")
  expect motion.moves.map(timed => timed.frame) == [22, 22]
  expect motion.moves.map(timed => timed.move) is [:separate(_), :overlap(_)]
}
