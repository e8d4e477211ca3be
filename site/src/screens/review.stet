// A cord from the results, pulled again in a dialog.
import widgets/dialog
import ../game/game { Game }
import ./reveal { Reveal }

pub fn tile_id(round: Int) -> HtmlName { "cord-{round}" }

// This stays when no round is `picked`, and draws nothing, so that it can scroll once it has
// closed.
pub view Review(game: Game, picked: Int?, on.close) {
  var last_picked: Int? = none

  // A reveal may shrink the whole page's font to fit, which moves the results behind it.
  task return_to_tile {
    restart on picked

    if picked is not none {
      @last_picked = picked
    } else if @last_picked is some(round) {
      Window.scroll_into_view(tile_id(round))
    }
  }

  if picked is some(round) {
    <dialog.Dialog class="review" aria-label="Round {round + 1}" on.close={on.close()}>
      <Reveal
        puzzle={game.puzzles[round].value}
        call={game.answers[round].call}
        occasion={:review(game.answers[round].points, game.number, round)}
        on.exit={on.close()}
      />
    </dialog.Dialog>
  }
}
