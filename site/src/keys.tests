// Page tests of answering by the keyboard.
import test_tabs { css }
import ./playing { go_on, shows_knot, start_game, text_of }

with test_tabs

test "the keys answer too" {
  tab = start_game(1, "Play with no clock")
  tab.press(if shows_knot(tab) { "k" } else { "n" })
  go_on(tab)
  tab.press(if shows_knot(tab) { "n" } else { "k" })
  go_on(tab)
  expect text_of(tab, ".score") == "100 points"
  expect (tab.count(css(".pip.right")), tab.count(css(".pip.wrong"))) == (1, 1)
}

test "the keys answer wherever the last click was, and with caps lock on" {
  set_time_limit(120s)
  tab = start_game(1)
  tab.click(css(each("h1", ".progress", ".score", ".mat", "h2", "[role=timer]")))
  (key, said) = each(("k", "knot"), ("K", "knot"), ("n", "no knot"), ("N", "no knot"))
  tab.press("ctrl+k")
  expect tab.is_visible("Will it pull into a knot?")
  tab.press(key)
  expect text_of(tab, "h2") == "You said {said}. Pulling…"
}
