// The first screen.
import router
import ../game/rounds { GameNumber }
import ../session

pub view Title() {
  // A link from a friend names the game that they played.
  live challenge = linked_game()

  fn start(is_timed: Bool) {
    session.start(@challenge else session.random_number(), is_timed)
  }

  <section class="title">
    <h1>"Knot or No Knot"</h1>
    <button class="primary" on.click={start(true)}>"Play"</button>
    <button on.click={start(false)}>"Play with no clock"</button>
  </section>
}

fn linked_game() -> GameNumber? { GameNumber.of(try (try router.query("game")).to_int()) }
