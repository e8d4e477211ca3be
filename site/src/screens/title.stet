// The first screen.
import ../game/rounds { round_count }
import ../links
import ../memory
import ../pictures/loop_icon { LoopIcon }
import ../session
import ./demo { Demo }

pub view Title(on.practice) {
  live challenge = links.linked_game()

  fn start(is_timed: Bool) {
    session.start(@challenge else session.random_number(), is_timed)
  }

  <section class="title">
    <div class="pitch">
      <h1><span class="knot">"Knot"</span>" or " <span class="free">"No Knot"</span></h1>
      <p class="lead">
        "Your earphones come out of your pocket like this. If you pull the ends, will they fall "
        "free, or bite into a knot?"
      </p>
      <p>
        "You get {round_count} tangles, and a few seconds for each. Some later ones come as near "
        "twins that differ at a single crossing."
      </p>
      if @challenge is some(number) {
        <p class="note">"This is game {number}. Everyone with this link gets the same cords."</p>
        if memory.record.played.has(number) {
          <p class="note">
            "You've played this game before, so it won't count toward your record."
          </p>
        }
      }
      <div class="row">
        <button class="primary" autofocus on.click={start(true)}>"Play"</button>
        <button on.click={start(false)}>"Play with no clock"</button>
        <button on.click={on.practice()}>"Practice"</button>
      </div>
      if memory.record.best_score > 0 {
        <p class="best">"Your best is {memory.record.best_score.with_commas()} points."</p>
      }
    </div>
    <Demo/>
    <ul class="hints">
      <li>
        <LoopIcon kind={:curl}/>
        <span><b>"Read the gaps. "</b>"The broken strand is the one underneath."</span>
      </li>
      <li>
        <LoopIcon kind={:fold}/>
        <span><b>"Lift off loose loops. "</b>"One that only lies on top can't hold anything."</span>
      </li>
      <li>
        <LoopIcon kind={:twist}/>
        <span><b>"Ignore the mess. "</b>"Knots and free cords have just as many crossings."</span>
      </li>
    </ul>
  </section>
}
