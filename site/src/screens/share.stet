// The button that copies a link to one cord, and what it says. Both lie in the reveal's panel.
import ../game/rounds { GameNumber, Round }
import ../links
import ./copier { copier }

pub view Share(number: GameNumber, round: Round, is_ready: Bool) {
  live cord = copier("this cord")

  <button
    class="share"
    inert={not is_ready}
    on.click={@cord.share(links.link_to_round(number, round))}
  >
    "Share this cord"
  </button>
  <p class="notice" role="status">
    if @cord.notice is some(notice) {
      {notice.preface}
      <span class="address">{notice.link}</span>
    }
  </p>
}
