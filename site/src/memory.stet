// The player's record and levels, which are kept in this browser.
import storage
import ./game/game { Game }
import ./game/levels { Level, Levels, Outcome }
import ./game/practice { Practice }
import ./game/record { Record }
import ./game/rounds { GameNumber }
import ./tangles/loops { Loop }

// Stet's own notice of a failed save would lie over the answers, so the screens give the warning.
live saved = storage.slot("knot-or-no-knot", Record {}, shows_notice: false)
live saved_levels = storage.slot("knot-or-no-knot-levels", Levels {}, shows_notice: false)

pub live record = @saved.value
pub live levels = @saved_levels.value
pub live is_record_unsaved = @saved.has_failed
pub live are_levels_unsaved = @saved_levels.has_failed

pub fn new_game(number: GameNumber, is_timed: Bool) -> Game {
  // Another tab may have played this game without this one having heard.
  @saved.read_again()
  @saved.value.new_game(number, is_timed)
}

pub fn note_answer(game: Game) { @saved.change(it => it.note_answer(game)) }

pub fn note_shared_answer(number: GameNumber) { @saved.change(it => it.note_shared_answer(number)) }

pub fn new_practice(kind: Loop) -> Practice {
  @saved_levels.read_again()
  Practice(kind, @saved_levels.value.standing(kind).level)
}

// Returns whether this answer first mastered the kind.
pub fn note_level(kind: Loop, level: Level, outcome: Outcome) -> Bool {
  @saved_levels.change(it => it.note(kind, level, outcome))
}

pub fn forget() {
  @saved.set(Record {})
  @saved_levels.set(Levels {})
}
