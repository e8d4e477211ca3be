// Copying a link. The browser may refuse, so the link is shown either way, to be copied by hand.
import ../game/words

// `preface` goes just before the link.
pub data Notice { preface: Text, link: Text }

// `dealt` is what the links deal, such as "this cord".
pub helper copier(dealt: Str) {
  pub var notice: Notice? = none

  pub action share(link: Text) {
    skip if running

    was_copied = await Clipboard.write(link)
    @notice = Notice { preface: words.before_link(was_copied, dealt), link }
  }
}
