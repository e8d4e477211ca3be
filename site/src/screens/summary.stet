// The end of a game: the score, every cord to look at again, and the loops that fooled the player.
import icons { Icon }
import ../game/game { Answer, Game }
import ../game/rounds { Puzzle, round_count }
import ../game/words { best_line }
import ../links
import ../memory
import ../pictures/earphones { Earphones }
import ../pictures/scene { scene }
import ../session
import ./copier { copier }
import ./report { Report }
import ./review { Review, tile_id }

pub view Summary(game: Game) {
  var reviewed: Int? = none
  live challenge = copier("the same cords")

  <section class="summary" aria-label="Results" tabindex="-1" autofocus>
    <div class="result">
      <div>
        <h2>"{game.right_count(round_count)} of {round_count} right"</h2>
        <p class="best">{best_line(game, memory.record.best_score)}</p>
      </div>
      <div class="row">
        <button class="primary" on.click={session.play_again(game.is_timed)}>"Play again"</button>
        <button on.click={@challenge.share(links.link_to(game.number))}>
          "Challenge a friend"
        </button>
        <button on.click={session.quit()}>"Back to the start"</button>
      </div>
      <p class="notice" role="status">
        if @challenge.notice is some(notice) { "{notice.preface}{notice.link}" }
      </p>
    </div>
    <div class="cords">
      <h3>"Your cords"</h3>
      <p>"Pick one to pull it again."</p>
      <div class="tiles">
        for round, answer in game.answers key round {
          <Tile
            round={round}
            puzzle={game.puzzles[round].value}
            answer={answer}
            on.pick={@reviewed = round}
          />
        }
      </div>
    </div>
    <Report record={memory.record}/>
    <Review game={game} picked={@reviewed} on.close={@reviewed = none}/>
  </section>
}

view Tile(round: Int, puzzle: Puzzle, answer: Answer, on.pick) {
  live is_right = answer.points > 0
  live truth = if puzzle.is_pair { "Twins" } else if puzzle.is_knotted { "Knot" } else { "No knot" }

  <button
    id={tile_id(round)}
    class="plain tile"
    class.missed={not @is_right}
    aria-label="Round {round + 1}: {@truth}, {if @is_right { "right" } else { "missed" }}"
    on.click={on.pick()}
  >
    <Earphones scene={scene(puzzle.cord(), 0)} label="Cord {round + 1}"/>
    <span>
      <Icon name={if @is_right { icons.check } else { icons.x }}/>{@truth}
    </span>
  </button>
}
