// A link that names a game, or one round of it, so that a friend can play the same cords.
import browser
import router
import ./game/rounds { GameNumber, Round, round_name, round_named }

pub fn linked_game() -> GameNumber? {
  text = try router.query("game")
  GameNumber.of(try text.to_int())
}

pub fn linked_round() -> (GameNumber, Round)? {
  (try linked_game(), try round_named(try router.query("round")))
}

pub fn link_to(number: GameNumber) -> Text {
  "{window.location.origin}{window.location.pathname}?game={number}"
}

pub fn link_to_round(number: GameNumber, round: Round) -> Text {
  "{link_to(number)}&round={round_name(round)}"
}

// Once a linked game has been played, the next one should be new.
pub fn leave_linked_game() {
  if router.query("game") is not none { router.replace("./") }
}
