// What the page says about a cord, an answer and a game.
import ../knots/moves { Move }
import ../tangles/cord { Cord }
import ../tangles/loops { Loop }
import ../tangles/motion { frames_per_motion }
import ./game { Call, Game, is_fooled, is_right }
import ./levels { Ladder, Level, Outcome, Standing, full_run }
import ./rounds { Puzzle, round_count }

pub const unsaved = "Your changes couldn't be saved on this device."

pub table loops_name(kind: Loop) -> Str {
  :curl  => "curls"
  :twist => "twists"
  :fold  => "folds"
  :coil  => "coils"
  :slip  => "slip loops"
}

// How to see through each kind of loop.
pub table tip(kind: Loop) -> Str {
  :curl  => "A curl with nothing through it just flips open."
  :twist => "A twisted loop with nothing through its tip unwinds."
  :fold  => "A fold stays all on top or all beneath, so it slides off."
  :coil  => "A coil that's all on top or all beneath shrinks to a curl."
  :slip  => "A slip loop weaves over and under, but doubled, so it backs out."
}

pub fn while_pulling(puzzle: Puzzle, call: Call) -> Text {
  match call {
    :too_slow => "Out of time. Pulling…"
    :knot => if puzzle.is_pair { "You picked A. Pulling…" } else { "You said knot. Pulling…" }
    :no_knot => if puzzle.is_pair { "You picked B. Pulling…" } else { "You said no knot. Pulling…" }
  }
}

pub fn verdict(puzzle: Puzzle, call: Call) -> Text {
  mark = if call == :too_slow {
    "Too slow."
  } else if is_right(puzzle, call) {
    "Right!"
  } else {
    "Wrong."
  }

  if puzzle.is_pair {
    return "{mark} {if puzzle.is_knotted { "A" } else { "B" }} is the knot."
  }

  if puzzle.is_knotted { "{mark} It's a knot." } else { "{mark} It falls free." }
}

// What a verdict adds in practice. `level` is the one that the answer has led to.
pub fn news(kind: Loop, level: Level, outcome: Outcome, is_first_mastery: Bool) -> Text {
  match outcome {
    :rose => "Up to level {level}."
    :fell => "Back to level {level}."
    :uncounted => "You lifted a loop, so this one doesn't count."
    :completed if is_first_mastery => "You've mastered {loops_name(kind)}!"
    :completed | :stayed => ""
  }
}

pub fn progress(kind: Loop, ladder: Ladder) -> Text {
  name = loops_name(kind)
  "{name[..1].upper_ascii()}{name[1..]} · level {ladder.level} · {ladder.run} of {full_run}"
}

pub fn level_line(standing: Standing) -> Text {
  "Level {standing.level}{if standing.is_mastered { " · mastered" } else { "" }}"
}

// What the results say of a game's score. `best` is the one that's kept, which may be this game's.
pub fn best_line(game: Game, best: Int) -> Text {
  score = game.score(round_count)
  points = "{score.with_commas()} points"
  if game.is_replay {
    return "{points}. A replay doesn't count toward your record."
  }

  if not game.is_timed { return "{points}, with no clock." }
  if score < best { return "{points}. Your best is {best.with_commas()}." }
  if score == best and score > 0 { "{points}. That's your best yet!" } else { "{points}." }
}

// What's said before a link that's being shared.
pub fn before_link(was_copied: Bool, dealt: Str) -> Text {
  if was_copied {
    "Copied. This link deals {dealt}: "
  } else {
    "Send this link, which deals {dealt}: "
  }
}

// This says what the cord had, and never what fooled the player, since that can't be known.
pub fn explanation(puzzle: Puzzle, call: Call) -> Text {
  kind = puzzle.twins.disguise
  knot = knot_name(puzzle.twins.knotted)
  if puzzle.is_pair {
    difference = "One crossing made the difference between {knot} and none."
    if is_fooled(puzzle, call) { return "Both had {loops_name(kind)}. {difference}" }
    return difference
  }

  if is_fooled(puzzle, call) { return "It had {loops_name(kind)}, but no knot. {tip(kind)}" }
  if puzzle.is_knotted { return "The {loops_name(kind)} were hiding {knot}." }
  "It was all {loops_name(kind)} and slack, one crossing away from {knot}."
}

fn knot_name(cord: Cord) -> Str {
  match cord.history.origin {
    :plain => "no knot"
    :tied(knot, _) => knot.title
  }
}

// Says what has just been undone, and what's left.
pub fn caption(cord: Cord, undone: Int) -> Text {
  frame = cord.frame_after(undone)
  still = cord.still(frame)
  crossings = still.diagram.crossing_count().with_noun("crossing", "crossings")
  if frame == 0 {
    return if cord.history.is_knotted() { "Knot" } else { "No knot" }
  }

  if cord.history.is_knotted() and frame < frames_per_motion { return "{crossings} · tightening" }
  move = cord.history.moves.get(still.moves_made) else return crossings
  "{crossings} · {deed(move.opposite())}"
}

table deed(move: Move) -> Str {
  :add_curl(_)    => "twisted a curl"
  :remove_curl(_) => "untwisted a curl"
  :overlap(_)     => "laid one strand on another"
  :separate(_)    => "drew two strands apart"
  :slide(_)       => "slid past a crossing"
}
