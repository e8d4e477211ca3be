import widgets/dialog
import ./chance { Chance, RealChance }
import ./links
import ./practice_session
import ./screens/play { Play }
import ./screens/practice_menu { PracticeMenu }
import ./screens/practicing { Practicing }
import ./screens/shared_cord { SharedCord }
import ./screens/title { Title }
import ./session

with Chance = RealChance {}

view Page() {
  var shows_menu = false

  // Practice lies over the report that it was started from, so stopping goes back there.
  <main class="dark">
    if practice_session.current is some(practice) {
      <Practicing practice={practice}/>
    } else if session.current is some(game) {
      <Play game={game}/>
    } else if links.linked_round() is some((number, round)) {
      <SharedCord key="{number} {round}" number={number} round={round}/>
    } else if @shows_menu {
      <PracticeMenu on.back={@shows_menu = false}/>
    } else {
      <Title on.practice={@shows_menu = true}/>
    }
    <dialog.ConfirmDialog/>
  </main>
}
