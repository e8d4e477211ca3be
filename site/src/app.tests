import test_tabs { css, wait }
import ./playing { say, shows_knot, start_game, text_of, wait_for_question }

with test_tabs

test "the clock counts down, and a right answer scores what's left on it" {
  tab = start_game(1)
  expect text_of(tab, "[role=timer]") == "10 s"
  wait(3.6s)
  expect text_of(tab, "[role=timer]") == "7 s"
  say(tab, shows_knot(tab))
  tab.click("Next cord")
  expect text_of(tab, ".score") == "160 points"
}

test "the keys answer too" {
  tab = start_game(1, "Play with no clock")
  tab.press(if shows_knot(tab) { "k" } else { "n" })
  tab.click("Next cord")
  wait_for_question(tab)
  tab.press(if shows_knot(tab) { "n" } else { "k" })
  tab.click("Next cord")
  expect text_of(tab, ".score") == "100 points"
  expect (tab.count(css(".pip.right")), tab.count(css(".pip.wrong"))) == (1, 1)
}

test "the clock stops while the tab is hidden" {
  tab = start_game(1)
  tab.hide()
  wait(1m)
  tab.show()
  wait(500ms)
  expect text_of(tab, "[role=timer]") == "10 s"
}

test "with no clock, a question waits" {
  tab = start_game(1, "Play with no clock")
  wait(1m)
  expect tab.is_visible("Knot") and tab.count(css("[role=timer]")) == 0
}
