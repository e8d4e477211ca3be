import widgets/dialog
import ./screens/play { Play }
import ./screens/title { Title }
import ./session

view Page() {
  <main class="dark">
    if session.current is some(game) { <Play game={game}/> } else { <Title/> }
    <dialog.ConfirmDialog/>
  </main>
}
