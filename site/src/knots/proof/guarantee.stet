// The proof that a cord that's called a knot is one.
import ../diagram { Diagram }
import ../history { History }
import ../known { Knot }
import ../moves { Move, apply }
import ./coloring { shows_knot, with_stretch, without_stretch }
import ./curls { add_curl_keeps, remove_curl_keeps }
import ./laps { overlap_keeps, overlapped, separate_keeps, separated }
import ./slides { slid, slide_keeps, slide_swaps_sides }

// No moves at all, however many, can untie a cord that the game calls a knot.
pub proof fn a_knot_never_falls_free(history: History) {
  require history.is_knotted()
  claim history.diagram() != Diagram.plain()

  if history.origin is :tied(knot, is_mirrored) {
    stays_knotted(history, 0, colors_of(knot, is_mirrored))
  }
}

// A plain cord is one stretch, so it can't have more than one color.
proof fn stays_knotted(history: History, stage: Int, colors: [Int]) {
  require 0 <= stage <= history.moves.size and shows_knot(history.stages[stage], colors)
  claim history.diagram().passes.size > 0

  if stage < history.moves.size {
    (before, move) = (history.stages[stage], history.moves[stage])
    move_keeps(before, move, history.stages[stage + 1], colors)
    stays_knotted(history, stage + 1, carried(before, move, colors))
  }
}

// A coloring of each known knot, which is where the argument starts.
spec fn colors_of(knot: Knot, is_mirrored: Bool) -> [Int] {
  match (knot, is_mirrored) {
    (:overhand, false) => [0, 0, 70, 70, 35, 35, 0]
    (:overhand, true) => [0, 70, 70, 35, 35, 0, 0]
    (:figure_eight, false) => [0, 0, 42, 42, 21, 21, 84, 84, 0]
    (:figure_eight, true) => [0, 42, 42, 63, 63, 21, 21, 0, 0]
    (:figure_nine, false) => [0, 0, 30, 30, 45, 45, 15, 15, 90, 90, 0]
    (:figure_nine, true) => [0, 30, 30, 60, 60, 45, 45, 15, 15, 0, 0]
  }
}

// The colors after a move. Only the short stretches within the move are new.
spec fn carried(diagram: Diagram, move: Move, colors: [Int]) -> [Int] {
  match move {
    :add_curl(curl) => with_stretch(colors, curl.at, colors[curl.at])
    :remove_curl(curl) => without_stretch(colors, curl.at)
    :overlap(lap) => overlapped(lap, colors)
    :separate(lap) => separated(lap, colors)
    :slide(triangle) => slid(diagram, triangle, colors)
  }
}

proof fn move_keeps(before: Diagram, move: Move, after: Diagram, colors: [Int]) {
  require apply(before, move) == after and shows_knot(before, colors)
  claim shows_knot(after, carried(before, move, colors))

  match move {
    :add_curl(curl) => add_curl_keeps(before, curl, after, colors)
    :remove_curl(curl) => remove_curl_keeps(before, curl, after, colors)
    :overlap(lap) => overlap_keeps(before, lap, after, colors)
    :separate(lap) => separate_keeps(before, lap, after, colors)
    :slide(triangle) => {
      slide_swaps_sides(before, triangle, after)
      slide_keeps(before, triangle, after, colors)
    }
  }
}
