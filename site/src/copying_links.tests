// Page tests of copying a link to one cord from the results.
import test_tabs { BrowserTab, css, open_tab, wait }
import ./measuring {
  expect_apart_inside, expect_nothing_covered, holds, smallest_windows, window_box,
}
import ./playing {
  bridges_of, open_page, play_through, practice_at, say, start_game, text_of, wait_for_question,
}

with test_tabs

fn results_of(number: Int, wrong: [Int] = []) -> BrowserTab {
  tab = start_game(number, "Play with no clock")
  _ = play_through(tab, wrong)
  tab
}

// The round counts from 1.
fn pick(tab: BrowserTab, round: Int) {
  tab.click(css(".tile:nth-child({round})"))
  wait(400ms)
}

// The slider has to have left the start, or putting it there wouldn't stop the pull.
fn rewind(tab: BrowserTab) {
  for frames in [1, 0] { tab.type("How far it's pulled", "{frames}") }
}

fn copied_link(tab: BrowserTab) -> Text { tab.copied() else panic("no link was copied") }

test "each cord is shared by a link of its own, and a challenge still links to the whole game" {
  set_time_limit(120s)
  tab = results_of(4242)
  for round in [10, 2] {
    pick(tab, round)
    expect text_of(tab, "dialog .notice") == ""
    tab.click("Share this cord")
    expect copied_link(tab).ends_with("/?game=4242&round={round}")
    expect text_of(tab, "dialog .notice") == "Copied. This link deals this cord: {copied_link(tab)}"
    tab.click("Close")
    expect text_of(tab, ".notice") == ""
  }

  tab.click("Challenge a friend")
  expect copied_link(tab).ends_with("/?game=4242")
}

test "a random game's link deals a friend the pair that was picked" {
  set_time_limit(120s)

  // The round in this address is ignored, and mustn't get into the link.
  tab = open_page("/?round=3")
  tab.click("Play")
  wait_for_question(tab)
  _ = play_through(tab, wrong: [])
  pick(tab, 12)
  rewind(tab)
  tab.click("Share this cord")
  (_, some(query)) = copied_link(tab).cut('?') else panic("the link has no query")

  friend = open_tab("/?{query}", browser: "friend")
  wait_for_question(friend)
  expect text_of(friend, "h1").ends_with("round 12")
  expect text_of(tab, ".caption") == "12 crossings | 12 crossings"
  for place in 1..=2 { expect bridges_of(friend, place) == bridges_of(tab, place) }
}

test "only a cord in the results can be shared" {
  set_time_limit(120s)
  tab = if each(true, false) { start_game(4242) } else { practice_at(:curl, 1) }
  say(tab, true)
  tab.click("Skip")
  expect tab.is_visible("Next cord") and not tab.is_visible("Share this cord")
}

test "sharing takes no press as soon as a cord is picked" {
  set_time_limit(120s)
  tab = results_of(4242)
  tab.click(css(".tile:first-child"))
  expect tab.attribute(css(".share"), "inert") is not none
  wait(400ms)
  expect tab.attribute(css(".share"), "inert") is none and tab.is_focused("Close")
}

// A page test can't refuse a copy, so test/sharing.mjs tries that.
test "a shared link is in view, covers nothing, and leaves the buttons where they were" {
  set_time_limit(240s)
  tab = results_of(77, wrong: [2])

  // Round 12 is a pair, and round 2 is a free cord with a long explanation.
  for round in [12, 2] {
    for (width, height) in smallest_windows + [(736, 512), (1280, 800)] {
      tab.resize(width, height)
      pick(tab, round)
      rewind(tab)
      buttons = tab.bounding_boxes(css(".share, .exit"))
      tab.click("Share this cord")
      expect text_of(tab, ".address").ends_with("/?game=77&round={round}")

      // So the second half of a double click can't close it.
      expect tab.bounding_boxes(css(".share, .exit")) == buttons

      dialog = tab.bounding_box(css("dialog"))
      expect holds(window_box(width, height), dialog)
      parts = "dialog :is(.place, .words > *, .tools, .notice, .share, .exit)"
      expect_apart_inside(tab, dialog, parts)
      expect not tab.overflows_horizontally(css("html, dialog, .notice, .share"))
      for place in 1..=tab.count(css(".place")) { expect_nothing_covered(tab, place) }
      tab.click("Close")
    }
  }
}
