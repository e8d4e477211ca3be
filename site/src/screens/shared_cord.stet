// One round of a game on its own, as a friend's link deals it.
import ../game/game { Call }
import ../game/rounds { GameNumber, Puzzle, Round }
import ../links
import ../memory
import ../session
import ./question { Question }
import ./reveal { Reveal }
import ./waiting { Waiting }

pub view SharedCord(number: GameNumber, round: Round) {
  var puzzle: Puzzle? = none
  var call: Call? = none

  task deal_cord { @puzzle = await session.deal_in_worker(number, round) }

  fn answer(call: Call) {
    // It saves nothing, but for noting that the game has been played.
    claim never uses Storage.set except [memory.note_shared_answer]

    if @call is not none { return }
    @call = call
    memory.note_shared_answer(number)
  }

  <header><h1>"Game {number} · round {round + 1}"</h1></header>
  match (@puzzle, @call) {
    (none, _) => <Waiting/>
    (some(puzzle), none) => <Question puzzle={puzzle} seconds={none} on.answer={answer(value.0)}/>
    (some(puzzle), some(call)) => {
      <Reveal
        puzzle={puzzle}
        call={call}
        occasion={:link}
        is_unsaved={memory.is_record_unsaved}
        on.exit={links.leave_linked_game()}
      />
    }
  }
}
