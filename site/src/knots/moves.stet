// The Reidemeister moves: three ways to shift a cord, none of which can tie or untie it.
import ./diagram { Diagram }

// A crossing that the cord comes straight back to, at the passes `at` and `at + 1`.
pub data Curl { at: Int, is_over: Bool }

// Two crossings where one strand lies across another and comes straight back. One strand has the
// passes `first` and `first + 1`, and the other has `second` and `second + 1`.
pub data Lap { first: Int, second: Int, is_first_over: Bool, is_same_way: Bool }

// Three strands that cross each other. Each side is the first of two passes in a row.
pub data Triangle { first: Int, second: Int, third: Int }

// A curl or a lap gives its positions in the diagram that has it, so a move and its opposite hold
// the same value.
pub type Move = add_curl(Curl) | remove_curl(Curl) | overlap(Lap) | separate(Lap) | slide(Triangle)

pub fn Move.opposite(self) -> Move {
  match self {
    :add_curl(curl) => :remove_curl(curl)
    :remove_curl(curl) => :add_curl(curl)
    :overlap(lap) => :separate(lap)
    :separate(lap) => :overlap(lap)
    :slide(triangle) => :slide(triangle)
  }
}

// Returns none if a real cord couldn't make this move.
pub fn apply(diagram: Diagram, move: Move) -> Diagram? {
  match move {
    :add_curl(curl) => add_curl(diagram, curl)
    :remove_curl(curl) => remove_curl(diagram, curl)
    :overlap(lap) => overlap(diagram, lap)
    :separate(lap) => separate(diagram, lap)
    :slide(triangle) => slide(diagram, triangle)
  }
}

fn add_curl(diagram: Diagram, curl: Curl) -> Diagram? {
  if not (0 <= curl.at <= diagram.passes.size) { return none }
  diagram.with_crossing(curl.at, curl.at + 1, curl.is_over)
}

fn remove_curl(diagram: Diagram, curl: Curl) -> Diagram? {
  if curl_at(diagram, curl.at) != curl { return none }
  diagram.without_crossing(curl.at)
}

fn overlap(diagram: Diagram, lap: Lap) -> Diagram? {
  (first, second) = (lap.first, lap.second)
  if not (0 <= first < second <= diagram.passes.size + 2) or second < first + 2 { return none }
  halfway = diagram.with_crossing(first, second - 1, lap.is_first_over)
  halfway.with_crossing(first, if lap.is_same_way { second } else { second + 1 }, lap.is_first_over)
}

fn separate(diagram: Diagram, lap: Lap) -> Diagram? {
  if lap_at(diagram, lap.first) != lap { return none }
  diagram.without_crossing(lap.first).without_crossing(lap.first)
}

fn slide(diagram: Diagram, triangle: Triangle) -> Diagram? {
  if not can_slide(diagram, triangle) { return none }
  diagram.with_swap(triangle.first).with_swap(triangle.second).with_swap(triangle.third)
}

pub fn curl_at(diagram: Diagram, at: Int) -> Curl? {
  pass = try diagram.passes.get(at)
  if pass.partner == at + 1 { Curl { at, is_over: pass.is_over } } else { none }
}

// A strand that goes over and then under is hooked round the other one, and that's no lap.
pub fn lap_at(diagram: Diagram, first: Int) -> Lap? {
  one = try diagram.passes.get(first)
  next = try diagram.passes.get(first + 1)
  second = min(one.partner, next.partner)
  if max(one.partner, next.partner) != second + 1 or second < first + 2 { return none }
  if one.is_over != next.is_over { return none }
  Lap { first, second, is_first_over: one.is_over, is_same_way: one.partner == second }
}

// One of the three strands has to lie on top of both the others. Otherwise they're interlocked.
pub fn can_slide(diagram: Diagram, triangle: Triangle) -> Bool {
  (a, b, c) = (triangle.first, triangle.second, triangle.third)
  if not (0 <= a < b < c < diagram.passes.size - 1) or b < a + 2 or c < b + 2 { return false }
  is_triangle =
    sides_meet(diagram, a, b) and sides_meet(diagram, a, c) and sides_meet(diagram, b, c)
  is_triangle and (is_on_top(diagram, a) or is_on_top(diagram, b) or is_on_top(diagram, c))
}

fn sides_meet(diagram: Diagram, side: Int, other: Int) -> Bool {
  (one, next) = (diagram.passes[side].partner, diagram.passes[side + 1].partner)
  (other <= one <= other + 1) != (other <= next <= other + 1)
}

fn is_on_top(diagram: Diagram, side: Int) -> Bool {
  diagram.passes[side].is_over and diagram.passes[side + 1].is_over
}

// Whatever a move does, its opposite takes back.
pub proof fn can_be_undone(before: Diagram, move: Move, after: Diagram) {
  require apply(before, move) == after
  claim apply(after, move.opposite()) == before
}
