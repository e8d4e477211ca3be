// The player's record, which is kept in this browser.
import storage
import ./game/game { Game }
import ./game/record { Record }
import ./game/rounds { GameNumber }

live saved = storage.slot("knot-or-no-knot", Record {})

pub live record = @saved.value

pub fn new_game(number: GameNumber, is_timed: Bool) -> Game {
  // Another tab may have played this game without this one having heard.
  @saved.read_again()
  @saved.value.new_game(number, is_timed)
}

pub fn note_answer(game: Game) { @saved.change(it => it.note_answer(game)) }

pub fn forget() { @saved.set(Record {}) }
