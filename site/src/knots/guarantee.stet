// The proof that the answers are right. None of this runs.
import ./coloring { carried, move_keeps, shows_knot }
import ./diagram { Diagram }
import ./history { History }
import ./known { Knot, Origin }

// No moves at all, however many, can untie a cord that the game calls a knot.
pub proof fn a_knot_never_falls_free(history: History) {
  require history.is_knotted()
  claim history.diagram() != Diagram.plain()

  if history.origin is :tied(knot, is_mirrored) {
    known_knots_are_colored(knot, is_mirrored)
    stays_knotted(history, 0, colors_of(knot, is_mirrored))
  }
}

// A plain cord is one stretch, so it can't have more than one color.
proof fn stays_knotted(history: History, stage: Int, colors: [Int]) {
  require 0 <= stage <= history.moves.size and shows_knot(history.stages[stage], colors)
  claim history.diagram().passes.size > 0

  if stage < history.moves.size {
    (before, move) = (history.stages[stage], history.moves[stage])
    move_keeps(before, move, history.stages[stage + 1], colors)
    stays_knotted(history, stage + 1, carried(before, move, colors))
  }
}

spec fn colors_of(knot: Knot, is_mirrored: Bool) -> [Int] {
  match (knot, is_mirrored) {
    (:overhand, false) => [0, 0, 70, 70, 35, 35, 0]
    (:overhand, true) => [0, 70, 70, 35, 35, 0, 0]
    (:figure_eight, false) => [0, 0, 42, 42, 21, 21, 84, 84, 0]
    (:figure_eight, true) => [0, 42, 42, 63, 63, 21, 21, 0, 0]
    (:figure_nine, false) => [0, 0, 30, 30, 45, 45, 15, 15, 90, 90, 0]
    (:figure_nine, true) => [0, 30, 30, 60, 60, 45, 45, 15, 15, 0, 0]
  }
}

proof fn known_knots_are_colored(knot: Knot, is_mirrored: Bool) {
  claim shows_knot(Origin.tied(knot, is_mirrored).diagram(), colors_of(knot, is_mirrored))
}
