// One round of a game on its own, as a friend's link deals it.
import ../game/game { Call }
import ../game/rounds { GameNumber, Puzzle, Round }
import ../links
import ../session
import ./question { Question }
import ./reveal { Reveal }

pub view SharedCord(number: GameNumber, round: Round) {
  var puzzle: Puzzle? = none
  var call: Call? = none

  task deal_cord { @puzzle = await session.deal_in_worker(number, round) }

  fn answer(call: Call) {
    if @call is none { @call = call }
  }

  <header><h1>"Game {number} · round {round + 1}"</h1></header>
  match (@puzzle, @call) {
    (none, _) => <p class="waiting" role="status">"Rummaging in a pocket…"</p>
    (some(puzzle), none) => <Question puzzle={puzzle} seconds={none} on.answer={answer(value.0)}/>
    (some(puzzle), some(call)) => {
      <Reveal
        puzzle={puzzle}
        call={call}
        exit="Back to the start"
        on.exit={links.leave_linked_game()}
      />
    }
  }
}
