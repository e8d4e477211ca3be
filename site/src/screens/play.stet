// A game in progress: how it's going, and the round that it has got to.
import ../game/game { Game }
import ../game/rounds { plans, round_count }
import ../memory
import ../session
import ./question { Question }
import ./reveal { Reveal }
import ./summary { Summary }
import ./waiting { Waiting }

pub view Play(game: Game) {
  <header>
    <h1>"Knot or No Knot"</h1>
    <Progress game={game} seen={session.verdicts_seen}/>
    <p class="score"><b>{game.score(session.verdicts_seen).with_commas()}</b>" points"</p>
  </header>
  match game.phase() {
    :dealing => <Waiting/>
    :asking => {
      <Question
        key={game.round}
        puzzle={game.puzzles[game.round].value}
        seconds={if game.is_timed { plans[game.round].seconds } else { none }}
        on.answer={session.answer(value.0, value.1)}
      />
    }
    :revealing => {
      <Reveal
        key={game.round}
        puzzle={game.puzzles[game.round].value}
        call={game.answers[game.round].call}
        occasion={:game(game.answers[game.round].points, is_last: game.round + 1 == round_count)}
        is_unsaved={memory.is_record_unsaved}
        on.verdict={session.see_verdict()}
        on.exit={session.advance()}
      />
    }
    :over => <Summary game={game}/>
  }
}

view Progress(game: Game, seen: Int) {
  <div
    class="progress"
    role="img"
    aria-label="Round {min(game.round + 1, round_count)} of {round_count}"
  >
    for round in 0..round_count {
      <span
        class="pip"
        class.current={round == game.round}
        class.right={round < seen and game.answers[round].points > 0}
        class.wrong={round < seen and game.answers[round].points == 0}
      ></span>
    }
  </div>
}
