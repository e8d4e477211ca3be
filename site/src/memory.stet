// The player's record, which is kept in this browser.
import storage
import ./game/game { Call }
import ./game/record { Record, judgment }
import ./game/rounds { Puzzle }

live saved = storage.slot("knot-or-no-knot", Record {})

pub live record = @saved.value

pub fn note_answer(puzzle: Puzzle, call: Call) {
  was_fooled = judgment(puzzle, call) else return
  kind = puzzle.twins.disguise
  @saved.change(it => it.count(kind, was_fooled))
}

pub fn note_score(score: Int) {
  @saved.change(it => it.best_score = max(it.best_score, score))
}

pub fn forget() { @saved.set(Record {}) }
