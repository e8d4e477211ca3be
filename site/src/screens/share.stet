// The button that copies a link to one cord, and what it says. Both lie in the reveal's panel.
import ../game/rounds { GameNumber, Round }
import ../links

pub view Share(number: GameNumber, round: Round, is_ready: Bool) {
  var link = ""
  var was_copied: Bool? = none

  action share() {
    skip if running

    @link = links.link_to_round(number, round)
    @was_copied = await Clipboard.write(@link)
  }

  <button class="share" inert={not is_ready} on.click={share()}>"Share this cord"</button>
  <p class="notice" role="status">
    if @was_copied is some(was_copied) {
      if was_copied {
        "Copied. This link deals this cord: "
      } else {
        "Send this link, which deals this cord: "
      }
      <span class="address">{@link}</span>
    }
  </p>
}
