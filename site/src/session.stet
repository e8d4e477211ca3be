// The game that's being played.
import ./dealer
import ./game/game { Call, Game }
import ./game/rounds { GameNumber, Puzzle, Round, deal, round_count }
import ./links
import ./memory

pub var current: Game? = none

// How many rounds have had their verdict. The score waits for that, so as not to spoil a reveal.
pub var verdicts_seen = 0

pub fn start(number: GameNumber, is_timed: Bool) {
  @current = memory.new_game(number, is_timed)
  @verdicts_seen = 0
  deal_ahead()
}

pub fn play_again(is_timed: Bool) {
  links.leave_linked_game()
  start(random_number(), is_timed)
}

pub fn quit() {
  links.leave_linked_game()
  deal_ahead.stop()
  @current = none
}

pub fn random_number() -> GameNumber { 1 + Random.below(999_999) }

pub fn answer(call: Call, seconds_left: u8) {
  var game = @current else return
  if not game.answer(call, seconds_left) { return }
  @current = game
  memory.note_answer(game)
}

pub fn see_verdict() {
  if @current is some(game) { @verdicts_seen = game.answers.size }
}

pub fn advance() {
  if edit @current is some(game) { game.advance() }
  deal_ahead()
}

// Tangling can take a moment, so a worker keeps one puzzle ahead of the player.
action deal_ahead() {
  restart if running

  while next_to_deal() is some((number, round)) {
    puzzle = await deal_in_worker(number, round)
    if edit @current is some(game) { game.add_puzzle(puzzle) }
  }
}

// A game and a link to one of its cords both deal by this.
pub fn deal_in_worker(number: GameNumber, round: Round) -> Puzzle {
  await dealer.in_worker(() => deal(number, round))
}

fn next_to_deal() -> (GameNumber, Int)? {
  game = try @current
  if game.puzzles.size >= min(game.round + 2, round_count) { return none }
  (game.number, game.puzzles.size)
}
